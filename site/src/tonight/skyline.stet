// The town at dusk: a windmill, the hall with its lights on, and the company's truck.
pub view Skyline() {
  <svg viewBox="0 0 1200 110" preserveAspectRatio="xMaxYMax slice" aria-hidden="true">
    <path class="far" d="M0 92l90-4 40-17h110l34 16 210 4 150-6 30-9h70l40 13 426 2v19H0z"/>
    <path d="M0 98q300-5 600-1t600-1v14H0z"/>
    // The gum tree.
    <path class="line" stroke-width="3" d="M742 98l2-22-11-17m11 17 12-20m-12 20-1-26"/>
    <path d="M716 58a16 8 0 0 1 14-12 16 9 0 0 1 30-1 14 8 0 0 1 14 11q-8 6-20 1-10 3-18-1-10 7-20 2z"/>
    // The truck.
    <path d="M842 70h46v8h12l8 8v8h-66z"/>
    <circle cx="855" cy="95" r="5"/>
    <circle cx="897" cy="95" r="5"/>
    // The hall.
    <path d="M930 98V68h-8l18-18h88l18 18h-8v30z"/>
    <path
      class="lit"
      d="M943 74h10v12h-10zm17 0h10v12h-10zm18-1h13v23h-13zm21 1h10v12h-10zm17 0h10v12h-10z"
    />
    // The windmill and its tank.
    <path
      class="line"
      stroke-width="1.6"
      d="M1092 98l10-70 10 70m-18-14h16l-14-16h12l-10-16h8M1102 26h26"
    />
    <path d="M1122 26l16-7v14zM1126 98V80l15-4 15 4v18z"/>
    <circle class="line" cx="1102" cy="26" r="12" stroke-width="12" stroke-dasharray="3.8 2.48"/>
  </svg>
}
