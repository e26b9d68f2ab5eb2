// A rosette, and the confetti that comes with it.
import ../rules/rosettes { Rosette }

pub view Ribbon(rosette: Rosette) {
  <svg class="ribbon {rosette.name}" viewBox="-30 -30 60 78" aria-hidden="true">
    <path class="tails" d="M-14 10l-8 32 10-5 6 9 6-32 6 32 6-9 10 5-8-32z"/>
    <circle class="frill" r="21"/>
    <circle class="medal" r="16"/>
    <path
      class="star"
      d="M0-11l3.2 7 7.5 0.8-5.6 5 1.6 7.5-6.7-3.8-6.7 3.8 1.6-7.5-5.6-5 7.5-0.8z"
    />
  </svg>
}

// This is for a place where no words beside it say which rosette it is.
pub view LabeledRibbon(rosette: Rosette, ...span) {
  <span role="img" aria-label="{rosette.title} rosette" ...><Ribbon rosette={rosette}/></span>
}

// It bursts from the origin. Steps of the golden angle spread the pieces evenly.
pub view Confetti() {
  <g class="confetti">
    for i in 0..48 {
      <g transform="rotate({F64(i) * 137.5}) scale({0.4 + F64(i) / 50.0})">
        <rect x="-6" y="-4" width="12" height="8" rx="2" fill="hsl({i * 47} 85% 58%)"/>
      </g>
    }
  </g>
}
