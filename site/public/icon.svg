<svg xmlns="http://www.w3.org/2000/svg" viewBox="-45 -45 90 90">
  <circle r="42" fill="#ee8f1c" stroke="#3a261b" stroke-width="4"/>
  <circle r="34" fill="#ffd54a"/>
  <g fill="#e39a14">
    <circle cx="-13" cy="-12" r="9"/>
    <circle cx="16" cy="-6" r="6"/>
    <circle cx="0" cy="18" r="8"/>
  </g>
</svg>
