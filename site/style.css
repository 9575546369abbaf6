@import "stet/look";

/* A part that changes with the screen says so in its own section, by one of these conditions. A
   phone of 375 by 667 meets them all, and one of 390 by 800 meets all but the fourth.

   1. A narrow screen is under 56rem wide. The map goes under the toss.
   2. A small screen is narrow, or under 36rem high. The verdict is smaller.
   3. A narrow stage is under 30rem wide, on any screen. A tray goes under its verdict.
   4. A low screen may not hold the stage and all the controls. The toss button goes first.
   5. A touch screen has a coarse pointer. The controls are packed closer. */

/* This is mint. The build works the palette out, so it can't be given a variable. */
@palette { color: #7ef0c8; gray: cool }

/* src/colors.stet has the same colors for the canvases. */
:root {
  --heads: rgb(214 154 62);
  --tails: rgb(48 104 148);
  --edge: white;
  --night: rgb(14 17 22);
  --chalk: rgb(236 230 218);
  --mint: rgb(126 240 200);
  --font-heading: "Iowan Old Style", "Palatino Linotype", Palatino, Georgia, serif;
}

/* The frame */

main {
  display: grid;
  grid-template-columns: minmax(0, 1fr) clamp(26rem, 100dvh - 17.25rem, 52%);
  gap: 0.9rem 1.75rem;
  max-width: 96rem;
  margin-inline: auto;
  padding: 0.9rem 1.5rem 1.25rem;
}
main > header { grid-column: 1 / -1; display: flex; align-items: center; gap: 0.25rem }
hgroup { flex: 1; display: flex; flex-flow: row wrap; align-items: baseline; gap: 0 1rem }
h1 { font-size: 1.85rem; color: var(--chalk) }

@media (width < 56rem) {
  main { grid-template-columns: minmax(0, 1fr); max-width: 40rem; padding-inline: 0.9rem }
  main > header { align-items: start }
  h1 { font-size: 1.45rem }
}

/* Parts that several sections use */

.caption {
  font-size: 0.72rem;
  font-weight: 600;
  letter-spacing: 0.08em;
  text-transform: uppercase;
  color: var(--muted-foreground);
}

.face-heads { --face: var(--heads) }
.face-tails { --face: var(--tails) }
.face-edge { --face: var(--edge) }
.swatch { flex: none; display: inline-block; width: 0.7rem; height: 0.7rem; border-radius: 50%; background: var(--face) }

/* A tray's counts and the map's key each give a swatch and a number for every face. */
.counts, .key { display: flex; gap: 0 0.9rem; margin: 0; padding: 0; list-style: none }
:is(.counts, .key) li { display: flex; align-items: center; gap: 0.35rem; margin: 0 }

/* The stage */

.tossing { display: flex; flex-direction: column; gap: 0.75rem; container-type: inline-size }
.stage {
  position: relative;
  flex: 1;
  overflow: hidden;
  border: 1px solid var(--border);
  border-radius: 12px;
  background: var(--night);

  /* The screen always has room for the stage with the toss button under it. */
  --room: max(100svh - 4.5rem, 12rem);
  max-height: var(--room);
  min-height: min(var(--wanted), var(--room));

  /* The last of these that applies is the one that counts. A narrow stage always has room for a
     verdict with a tray under it, so no control moves when they come or go. */
  --wanted: 18rem;
  @media (width < 56rem) { --wanted: min(66vw, 22rem) }
  @container (width < 30rem) { --wanted: min(112cqw, 22rem) }
}
.stage, .toss { scroll-margin-block: 0.25rem }
.stage canvas { position: absolute; inset: 0; width: 100%; height: 100% }
.stage-buttons { display: flex; gap: 0.25rem }
.stage-buttons [aria-pressed="true"] { color: var(--mint) }

.verdict {
  text-align: center;
  color: var(--chalk);
  text-shadow: 0 1px 8px var(--night);
  @media (width < 56rem) or (height < 36rem) { font-size: 0.8rem; line-height: 1.25 }
}
.verdict strong {
  display: block;
  font: 700 var(--title-size)/1.15 var(--font-heading);
  color: color-mix(in oklab, var(--face, var(--chalk)), white 48%);
}
.verdict .face-edge { text-shadow: 0 0 1.2rem white }

.save-notice { position: absolute; z-index: 2; inset: 0.5rem 0.5rem auto; margin: 0 }

/* With one coin, the verdict and the buttons lie over the picture. On a small screen, a smaller
   verdict stays clear of the coin. */
.stage:not(.scattered) {
  .stage-buttons { position: absolute; inset: auto 0.5rem 0.5rem auto }
  .verdict {
    position: absolute;
    inset: 0.6rem 1rem auto;
    --title-size: 2.4rem;
    @media (width < 56rem) or (height < 36rem) { top: 0.3rem; --title-size: 1.6rem }
  }
}

/* With a handful, they share the stage with its tray. */
.scattered {
  display: grid;
  padding: 0.5rem;
  .stage-buttons { grid-area: buttons; position: relative; justify-self: end }
  .verdict { grid-area: verdict; position: relative; align-self: center }
  .counts { justify-content: center; width: fit-content }

  /* On a wide stage, the verdict is beside the tray. */
  @container (width >= 30rem) {
    grid-template: "tray verdict" minmax(0, 1fr) "tray buttons" auto / minmax(0, 1fr) 11.5rem;
    gap: 0.3rem 0.5rem;
    .verdict { --title-size: 1.9rem }
    .verdict p { margin-block: 0.5rem }
    .counts { flex-direction: column; margin: 0.4rem auto 0 }
  }

  /* On a narrow one, it's above the tray. */
  @container (width < 30rem) {
    grid-template: "verdict verdict" auto "tray buttons" minmax(0, 1fr) / minmax(0, 1fr) auto;
    gap: 0.3rem;
    .stage-buttons { flex-direction: column; align-self: end }
    .verdict {
      display: flex;
      flex-wrap: wrap;
      align-items: center;
      justify-content: center;
      gap: 0.1rem 0.7rem;
      font-size: 0.8rem;
      line-height: 1.25;
      --title-size: 1.1rem;
    }
    .verdict p { margin: 0 }
    .counts { gap: 0.6rem }
  }
}

.tray-space { grid-area: tray; position: relative; container-type: size; display: grid; place-content: center }
.tray {
  display: grid;
  grid-template: repeat(11, minmax(0, 1fr)) / repeat(11, minmax(0, 1fr));
  width: 100cqmin;
  height: 100cqmin;
  padding: 1.2cqmin;
  border: 1px solid rgb(from var(--chalk) r g b / 0.25);
  border-radius: 10px;
  background: rgb(from var(--night) r g b / 0.72);
}
.tray button { display: grid; place-items: center; min-width: 0; min-height: 0; border-radius: 15% }
.tray button:hover, .tray button:focus-visible { outline: 2px solid var(--mint); outline-offset: -1px }
.tray button span {
  display: grid;
  place-content: center;
  width: 7.8cqmin;
  height: 7.8cqmin;
  border-radius: 50%;
  background: var(--face);
  box-shadow: inset 0 0 0 0.4cqmin rgb(255 255 255 / 0.3);
  font: 700 4.4cqmin/1 var(--font-sans);
  color: white;
}
.tray .face-heads span { color: var(--night) }
.tray .face-edge span {
  width: 2cqmin;
  height: 6.8cqmin;
  border-radius: 0.5cqmin;
  background: repeating-linear-gradient(var(--face) 0 2px, #b6bdc7 2px 3px);
  box-shadow: 0 0 2cqmin rgb(255 255 255 / 0.7);
}

/* Rays of light around a coin that's standing. */
.triumph::before {
  content: "";
  position: absolute;
  z-index: 1;
  inset: 50% auto auto 50%;
  width: 130%;
  aspect-ratio: 1;
  translate: -50% -50%;
  background: repeating-conic-gradient(transparent 0deg, rgb(255 244 214 / 0.3) 5deg, transparent 10deg 15deg);
  mask: radial-gradient(closest-side, transparent 26%, black 42%, transparent 85%);
  pointer-events: none;
}

@media (prefers-reduced-motion: no-preference) {
  .triumph::before { animation: shine 4s cubic-bezier(0.1, 0.8, 0.3, 1) }
  .verdict > * { animation: arrive 300ms ease-out }
}
@keyframes shine { from { opacity: 0; rotate: -60deg } }
@keyframes arrive { from { opacity: 0; translate: 0 0.5rem } }

/* The controls */

.controls { display: grid; gap: 0.5rem }
.dial { display: grid; grid-template-columns: 3rem minmax(0, 1fr) auto 6.2rem auto; align-items: center; gap: 0.25rem }
.dial input { min-width: 0; width: 100%; font-variant-numeric: tabular-nums }
.choices { display: flex; flex-wrap: wrap; align-items: end; gap: 0.5rem 1rem }
.choices > div { flex: auto; display: grid; gap: 0.2rem }
.choices .segmented { display: flex; width: 100% }
.choices .segmented button { flex: auto }
/* Its width doesn't follow its label, so nothing moves during a press. */
.toss { flex: 3 1 14rem; height: 2.9rem; margin-top: 0.25rem; font-size: 1.05rem; font-weight: 700 }

/* On a low screen, the toss button goes first. `order` moves it only among its siblings, so
   `display: contents` dissolves its row, and it becomes an item of the controls' own grid. */
@media (height < 36rem) or ((height < 48rem) and (width < 64rem)) {
  .choices:has(.toss) { display: contents }
  .toss { order: -1; margin-top: 0 }
}

/* On a touch screen, the look makes text and buttons larger. They still have to fit 320 px. */
@media (pointer: coarse) {
  .dial .input > * { margin-inline: 0; padding-inline: 0.25rem }
  @container (width < 21rem) {
    .dial button { width: 2.25rem; min-width: 0 }
    .choices .segmented button { padding-inline: 0.3rem }
  }
}

/* The map */

.mapping { display: grid; gap: 0.4rem; align-content: start }
.mapping > header, .mapping > footer {
  display: flex;
  flex-wrap: wrap;
  align-items: center;
  justify-content: space-between;
  gap: 0.2rem 0.75rem;
  font-variant-numeric: tabular-nums;
}
.mapping h2 { margin: 0; font-size: 1.2rem; color: var(--chalk) }
.magnifier > * { position: static }
.key { @media (width < 56rem) { order: 1; flex-basis: 100% } }

/* It starts at the map's left side, and is as high whatever it says. */
.readout {
  height: 1.1rem;
  margin: 0;
  padding-inline-start: 3.2rem;
  font-size: 0.875rem;
  line-height: 1.1rem;
  white-space: nowrap;
  font-variant-numeric: tabular-nums;
  color: var(--chalk);
}
.readout .swatch { margin-inline: 0.15rem 0.35rem }

.plot { display: grid; grid-template: "spin frame" auto ". speed" 2.2rem / 3.2rem minmax(0, 1fr) }
.frame { grid-area: frame; position: relative; aspect-ratio: 1; outline: 1px solid var(--border) }
.frame canvas { position: absolute; inset: 0; width: 100%; height: 100%; cursor: crosshair; touch-action: none }

.speed-axis { grid-area: speed; position: relative }
.spin-axis { grid-area: spin; position: relative }
.tick, .axis-name { position: absolute; font-size: 0.72rem; line-height: 1; white-space: nowrap }
.tick { color: var(--muted-foreground) }
.speed-axis .tick { top: 0.35rem; translate: -50% }
.speed-axis .axis-name { left: 50%; bottom: 0; translate: -50% }
.spin-axis .tick { right: 0.35rem; translate: 0 -50% }
.spin-axis .axis-name { left: 0; top: 50%; translate: 0 -50%; writing-mode: vertical-rl; rotate: 180deg }

.unexplored {
  position: absolute;
  inset: 22% 15% auto;
  text-align: center;
  text-wrap: balance;
  color: var(--muted-foreground);
  pointer-events: none;
  @media (width < 56rem) { top: 8% }
}
.unexplored strong { display: block; font: italic 1.5rem/1.5 var(--font-heading); color: var(--chalk) }

/* The challenges */

.challenges { grid-column: 1 / -1; display: flex; flex-wrap: wrap; gap: 0.5rem; margin: 0; padding: 0 }
.challenges li {
  flex: 1 1 12.5rem;
  display: flex;
  align-items: center;
  gap: 0.5rem;
  margin: 0;
  padding: 0.5rem 0.7rem;
  border: 1px solid var(--border);
  border-radius: 10px;
}
.challenges li > div { flex: 1 }
.challenges small { display: block; line-height: 1.25; color: var(--muted-foreground) }
.challenges .badge { margin-inline-start: 0.4rem }
.challenges .final { flex-basis: 22rem; border-color: rgb(from var(--chalk) r g b / 0.4) }
.challenges .met { background: rgb(from var(--mint) r g b / 0.06) }
.mark { display: flex; color: var(--muted-foreground) }
.met .mark { color: var(--mint) }

/* Each of these is one slim line, except on a narrow screen, where the hint has a line of its own. */
.handful-challenges {
  margin-top: -0.4rem;
  li { flex-basis: 17rem }
  li > div { display: flex; flex-wrap: wrap; align-items: center; gap: 0 0.5rem; min-height: 1.5rem }
  .badge { margin: 0 }
  @media (width >= 56rem) { li { padding-block: 0.25rem } }
  @media (width < 56rem) { small { flex-basis: 100% } }
}

.medal {
  display: grid;
  place-content: center;
  width: 2.7rem;
  height: 2.7rem;
  border: 1px dashed var(--muted-foreground);
  border-radius: 50%;
  font-size: 0.7rem;
  font-weight: 700;
  color: var(--muted-foreground);
}
.medal.won {
  border: 2px solid white;
  background: linear-gradient(135deg, white, #a9b2bf);
  box-shadow: 0 0 0.7rem rgb(255 255 255 / 0.4);
  color: var(--night);
}

/* The help */

dialog.help { width: 40rem }
.help header { display: flex; align-items: center; justify-content: space-between }
.help p { color: var(--muted-foreground) }
.help strong { color: var(--chalk) }
