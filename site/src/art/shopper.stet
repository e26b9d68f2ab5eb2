// A shopper. Their number picks their clothes, so they look the same wherever they go.
import ../rules/scene { Lean, Shopper }

pub type Pose = standing | diving | seated(rest: Int)

pub fn pose_of(shopper: Shopper) -> Pose {
  if shopper.is_seated() { :seated(shopper.rest) } else { :standing }
}

type Hat = cap | bonnet | bun | bowler | curls

const coats: [Literal; 7] = [
  "#3b78c2", "#c9477a", "#2e9c8a", "#8560c4", "#d9603b", "#5b8f35", "#44546a",
]

const skins: [Literal; 4] = ["#f6c9a0", "#a86d47", "#e3a87c", "#8a5636"]

pub view Person(number: Int, pose: Pose) {
  <g class="person" style.color={coats[number % coats.size]}>
    if pose is :seated(_) {
      <SeatedBody/>
      <g transform="translate(0 -10) rotate(-8)"><Head number={number} pose={pose}/></g>
      <path
        class="stars"
        d="M-27-34l2 4 5 1-4 3 1 5-4-3-4 3 1-5-4-3 5-1zM0-47l2 4 5 1-4 3 1 5-4-3-4 3 1-5-4-3 5-1zM26-36l2 4 5 1-4 3 1 5-4-3-4 3 1-5-4-3 5-1z"
      />
    } else {
      <UprightBody is_flailing={pose == :diving}/>
      <g transform="translate(0 -21)"><Head number={number} pose={pose}/></g>
    }
  </g>
}

view UprightBody(is_flailing: Bool) {
  <ellipse class="shade" cy="40" rx="21" ry="6"/>
  <path
    class="legs"
    d={if is_flailing { "M-6 24l-9 14M6 24l9 14" } else { "M-7 24v14h-3M7 24v14h3" }}
  />
  <path
    class="arms"
    d={if is_flailing { "M-12 3l-16-20M12 3l16-20" } else { "M-12 1l-9 15M12 1l9 15" }}
  />
  <path class="coat" d="M-11-6h22q7 10 8 33h-38q1-23 8-33z"/>
  <path class="buttons" d="M0 6v0M0 16v0"/>
}

view SeatedBody() {
  <path class="arms" d="M-13 12l-16 9M13 12l16 9"/>
  <path class="coat" d="M-12 4h24q9 10 9 30h-42q0-20 9-30z"/>
  <path class="legs" d="M-12 31l-13 4M12 31l13 4"/>
  <ellipse class="sole" cx="-27" cy="32" rx="6" ry="10" transform="rotate(-18 -27 32)"/>
  <ellipse class="sole" cx="27" cy="32" rx="6" ry="10" transform="rotate(18 27 32)"/>
}

view Head(number: Int, pose: Pose) {
  <circle class="outlined" r="17" fill={skins[number % skins.size]}/>
  <g class="features">
    match pose {
      :standing => <path d="M-6 1v2M6 1v2M-4 9q4 3 8 0"/>
      :diving => <path d="M-6 0v3M6 0v3M0 7a3 3.5 0 1 0 0.1 0"/>
      :seated(_) => <path d="M-9-1l5 3-5 2M9-1l-5 3 5 2M-4 11q2-3 4 0t4 0"/>
    }
  </g>
  <g class="outlined">
    match Hat.all[number % Hat.all.size] {
      :cap => <path class="coat" d="M-17-5q0-16 17-16t17 12l8 4z"/>
      :bonnet => <path fill="#fff3dc" d="M-18 8q-8-30 18-30t18 30q-3-16-18-16t-18 16z"/>
      :bun => <path
        fill="#dcdce0"
        d="M-17 1q-2-16 10-18a7.5 7.5 0 1 1 14 0q12 2 10 18q-10-2-17-10q-7 8-17 10z"
      />
      :bowler => <path fill="#4a3b38" d="M-22-5v-4h8q0-17 14-17t14 17h8v4z"/>
      :curls => <path
        fill="#a8441f"
        d="M-16 3a7 7 0 0 1-1-13a8 8 0 0 1 11-9a8 8 0 0 1 12 0a8 8 0 0 1 11 9a7 7 0 0 1-1 13q-2-10-16-10t-16 10z"
      />
    }
  </g>
}

// The badge sits in the corner that the shopper prefers, and points to its two sides.
pub view Badge(lean: Lean) {
  <g class="shopper-badge" transform="scale({lean.horizontal.dx} {lean.vertical.dy})">
    <circle class="badge" cx="29" cy="29" r="21"/>
    <path class="shaft" d="M35 22h-13v13"/>
    <path class="tips" d="M34 14.5l12 7.5-12 7.5zM14.5 34l7.5 12 7.5-12z"/>
  </g>
}

// How many more rolls someone will sit through. A preview's arrows and counts keep to the middle
// lines of a square, so this is in a corner, across from the badge.
pub view Countdown(lean: Lean, rest: Int) {
  <g class="countdown" transform="translate({-32 * lean.horizontal.dx} 32)"><Timer rest={rest}/></g>
}

pub view Timer(rest: Int) {
  <path class="timer" d="M-5-17h10v4h-10z"/>
  <circle class="timer" cy="1.5" r="15.5"/>
  <text class="rest" y="10.5">{rest}</text>
}

// This goes under someone who's seated, so that their square reads as one that the cheese can't
// enter.
pub view Blockade() {
  <rect class="blockade" x="-46" y="-46" width="92" height="92" rx="9"/>
}
