// The island, from summer on the left to winter on the right.

// The cottage's lamp is lit while a doctor is staying.
pub view Seascape(is_lit: Bool) {
  <svg viewBox="0 0 1200 220" preserveAspectRatio="xMidYMax slice" aria-hidden="true">
    <circle class="sun" cx="190" cy="128" r="44"/>
    <path class="far" d="M520 190 700 84l46 26 104-92 70 62 50-34 110 84 60-24 60 34v50z"/>
    <path
      class="snow"
      d="m850 18 44 39-20-4-12 16-16-18-20 12-14-12zm120 28 34 26-18-2-12 12-12-14-20-3z"
    />
    <path
      class="hill"
      d="M0 190v-22c90-22 170-20 250-14 110-62 230-66 340-22 130 8 250 30 340 58z"
    />
    <path class="shore" d="M250 192c90-34 220-46 350-40 120 4 200 16 270 40z"/>
    <g transform="translate(540 116)">
      <path class="wall" d="M0 20h84v28H0zM2-6h8v14H2zm72 0h8v14h-8z"/>
      <path class="roof" d="M-4 22 4 2h76l8 20z"/>
      <path class="door" d="M37 28h11v20H37z"/>
      <path class="window" class.lit={is_lit} d="M12 28h13v11H12zm48 0h13v11H60z"/>
    </g>
    <path class="sea" d="M0 186h1200v34H0z"/>
    <path class="waves" d="M90 200h90m40 9h50m210-8h70m190 8h60m250-9h80"/>
    <g transform="translate(930 166)">
      <path class="door" d="M34-4h10v14H34z"/>
      <path class="wall" d="M14 8h46l6 13H10z"/>
      <path class="roof" d="M-6 20h90l-8 13H6z"/>
    </g>
  </svg>
}
