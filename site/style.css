@import "stet/look";

@palette { color: #3f3d9e; gray: warm }

:root {
  --font-heading: "Iowan Old Style", "Palatino Linotype", Palatino, Georgia, serif;
  --font-math: var(--font-heading);
  --radius: 10px;
  --land: light-dark(#ebe6dc, #2b2926);
  --land-ink: light-dark(#6b6457, #aaa294);
  --hatching: repeating-linear-gradient(135deg, transparent 0 4px, light-dark(#b9b1a1, #5d574d) 4px 5.5px);
}

/* Each seat has a mark as well as a color, for people who can't tell the colors apart. */
.seat-0 { --seat: light-dark(#c8402a, #f0765c); --mark: "●" }
.seat-1 { --seat: light-dark(#1670b8, #55aaf0); --mark: "▲" }
.seat-2 { --seat: light-dark(#d99a00, #e6b83c); --mark: "■" }
.seat-3 { --seat: light-dark(#1f7f5c, #4cc79a); --mark: "◆" }
.seat-0, .seat-1, .seat-2, .seat-3 {
  --seat-tint: color-mix(in oklab, var(--seat) 36%, var(--background));
  --on-seat: light-dark(#fff, #1a1816);
}
.seat-2 { --on-seat: #1a1816 }

.token {
  display: inline-grid;
  flex: none;
  place-items: center;
  width: 1.4em;
  height: 1.4em;
  border-radius: 0.35em;
  background: var(--seat);
  color: var(--on-seat);
  line-height: 1;
}
.token::before { content: var(--mark); font-size: 0.65em }

/* The name of a game or a member can be one word that's wider than a phone. */
hgroup, [role=alert], .alert { overflow-wrap: anywhere }
.alert.stack button { height: auto; white-space: normal }

.math { font-family: var(--font-math); white-space: nowrap }
.brand { font-family: var(--font-heading) }
.logo { flex: none; width: 1.4rem; height: 1.4rem }
.logo > * { fill: var(--seat) }
.me { display: flex; align-items: center; gap: 0.5rem; color: inherit; text-decoration: none }
.me .wide-only { max-width: min(12vw, 14rem); overflow: hidden; text-overflow: ellipsis; white-space: nowrap }

/* A map or a picture, beside what goes with it. */
.beside-map { display: grid; gap: 2.5rem; align-items: start }
@media (min-width: 52rem) { .beside-map { grid-template-columns: minmax(0, 1fr) minmax(0, 1fr) } }

.sign-in { width: 100%; max-width: 24rem; margin-inline: auto }
.signed-out { visibility: hidden }
.sign-in-again { width: 26rem; border: 0; background: none; box-shadow: none }
.sign-in-again[open] { display: grid; gap: 1rem }
.sign-in-again > .row { order: -1 }
.sign-in-again::backdrop { background: var(--background) }
fieldset[name=code] { display: contents }
