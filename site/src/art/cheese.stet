// The cheese, and the scale that it has to stop on.

// The holes turn by `spin` degrees, while the face stays upright.
pub view Cheese(spin: F64 = 0.0, is_excited: Bool = false) {
  <ellipse class="shade" cy="38" rx="36" ry="9"/>
  <circle class="rind" r="42"/>
  <circle class="paste" r="35"/>
  <g class="holes" transform="rotate({spin.round()})">
    <circle cx="-21" cy="-18" r="6"/>
    <circle cx="7" cy="-27" r="4"/>
    <circle cx="26" cy="-8" r="5"/>
    <circle cx="16" cy="23" r="6.5"/>
    <circle cx="-12" cy="26" r="3.5"/>
    <circle cx="-27" cy="9" r="4"/>
  </g>
  <path class="shine" d="M-33-19a38 38 0 0 1 20-17"/>
  <g class="face">
    <ellipse cx="-10" cy="-5" rx="3.5" ry="5"/>
    <ellipse cx="10" cy="-5" rx="3.5" ry="5"/>
    if is_excited {
      <path d="M-9 6h18a9 10 0 0 1-18 0z"/>
    } else {
      <path class="smile" d="M-8 7q8 8 16 0"/>
    }
  </g>
}

pub view Scale() {
  <rect class="mat" x="-48" y="-48" width="96" height="96" rx="9"/>
  <circle class="glow" r="46"/>
  <g class="brass">
    <rect x="-7" y="-8" width="14" height="22"/>
    <path d="M-30 22h60l5 19h-70z"/>
    <ellipse class="pan" cy="19" rx="40" ry="13"/>
    <circle cy="-21" r="22"/>
    <circle class="dial" cy="-21" r="16"/>
  </g>
  <path class="ticks" d="M-12-21h3M9-21h3M0-33v3M-8.5-29.5l2 2M8.5-29.5l-2 2"/>
  <path class="needle" d="M0-19l-6-8"/>
}
