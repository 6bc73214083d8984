svg { display: block; width: 100%; height: var(--seascape-height, 7rem) }
.sun { fill: light-dark(#f7c14f, #d9a441) }
.far { fill: light-dark(#93a9c6, #34476a) }
.snow { fill: light-dark(#fff, #c5d3e8) }
.hill { fill: light-dark(#86a86a, #35502f) }
.shore { fill: light-dark(#a9c27f, #46633a) }
.wall { fill: light-dark(#fff, #d8d8d2) }
.roof { fill: light-dark(#2f3a45, #10161c) }
.door { fill: #c0392b }
.window { fill: #56636f }
.window.lit { fill: #ffc233; filter: drop-shadow(0 0 4px #ffc233) }
.sea { fill: light-dark(#2a7f8e, #12414b) }
.waves { stroke: #fff; stroke-linecap: round; stroke-width: 2; opacity: 0.35 }
