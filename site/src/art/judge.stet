// The judge's portrait.

pub type Mood = calm | alarmed | delighted

pub view Portrait(mood: Mood) {
  <svg viewBox="0 0 100 120" aria-hidden="true">
    <g class="outlined">
      <path fill="#2f4a6b" d="M8 119q2-27 28-29h28q26 2 28 29z"/>
      <path fill="#fffdf5" d="M38 90h24l-12 26z"/>
      <path fill="#d6453d" d="M50 99l-12-6v13zM50 99l12-6v13z"/>
      <path fill="#eceae6" d="M28 46q-16 8-12 22t14 10zM72 46q16 8 12 22t-14 10z"/>
      <ellipse fill="#f3c09a" cx="50" cy="65" rx="26" ry="27"/>
      <g class="hat" class.raised={mood != :calm}>
        <path fill="#33302f" d="M30 40l-3-30h46l-3 30z"/>
        <path fill="#ffd54a" d="M30 40l-1-10h42l-1 10z"/>
        <rect fill="#33302f" x="17" y="38" width="66" height="7" rx="3.5"/>
      </g>
      <circle fill="#ffffff70" stroke="#b98416" cx="61" cy="59" r="8"/>
      match mood {
        :calm => <path class="line" d="M39 58v3M61 58v3M45 84h10"/>
        :alarmed => <path d="M39 56a2 3 0 1 0 0.1 0M61 56a2 3 0 1 0 0.1 0M50 79a4 5 0 1 0 0.1 0"/>
        :delighted => {
          <path class="line" d="M35 61q4-6 8 0M57 61q4-6 8 0"/>
          <path fill="#8c2b26" d="M40 78h20a10 10 0 0 1-20 0z"/>
        }
      }
      <path
        fill="#fffdf5"
        d="M50 70q-8-3-14 2t-12-2q0 12 14 10t12-5q-2 3 12 5t14-10q-6 7-12 2t-14-2z"
      />
      <ellipse fill="#e8967a" cx="50" cy="67" rx="5.5" ry="4.5"/>
    </g>
  </svg>
}
