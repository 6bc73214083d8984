@import "stet/look";

/* The sea, on a good day. */
@palette { color: #14606e; gray: warm }

:root {
  --font-heading: "Iowan Old Style", "Palatino Linotype", Palatino, Charter, Georgia, serif;
  --font-size: 15px;
  --radius: 0.6rem;
  --summer-sky: light-dark(#fdf0cf, #2c2a25);
  --winter-sky: light-dark(#d9e8f7, #15243c);
}

.brand { line-height: 1.1; text-wrap: balance }
h2, h3 { font-family: var(--font-heading) }

/* Each kind of week has an ink and a wash: gorse for summer, machair, and a winter sky. */
.popular { --ink: light-dark(#8f4e00, #f7c469); --wash: light-dark(#fdeec8, #3d2e12) }
.ordinary { --ink: light-dark(#3d6b35, #a5d49a); --wash: light-dark(#e6f0dc, #22321f) }
.hard { --ink: light-dark(#2a549c, #a3c4fa); --wash: light-dark(#dfeafb, #1c2b47) }
.kind-icon { display: inline-flex; color: var(--ink) }
.kind-badge { border-color: transparent; background: var(--wash); color: var(--ink) }

.months {
  display: grid;
  grid-template-columns: repeat(auto-fill, minmax(min(17rem, 100%), 1fr));
  gap: 1.75rem 1.5rem;
}
.months > section { display: flex; flex-direction: column; gap: 0.35rem; break-inside: avoid }
.months > section > * { margin: 0 }
.months :is(h2, h3) { margin-bottom: 0.2rem; font-size: 1.2rem }

.sign-in { width: 100%; max-width: 24rem; margin-inline: auto }
.sign-in .sky {
  overflow: hidden;
  border-radius: var(--radius);
  background: linear-gradient(100deg, var(--summer-sky), var(--winter-sky));
}
.signed-out { visibility: hidden }
.sign-in-again { width: 26rem; border: 0; background: none; box-shadow: none }
.sign-in-again[open] { display: grid; gap: 1rem }
.sign-in-again > .row { order: -1 }
.sign-in-again::backdrop { background: var(--background) }

/* A tablet's bar has no room for a name as well as a manager's five sections. */
@media (max-width: 72rem) {
  .account-name { display: none }
}

@media (48rem < width < 56rem) {
  .shell > header nav svg { display: none }
}

/* Three marks have to fit side by side on a phone. */
@media (max-width: 30rem) {
  .segmented > button { gap: 0.25rem; padding-inline: 0.45rem; font-size: 0.85rem }
}

@media print {
  .staff-link { display: none }
}
