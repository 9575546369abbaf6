@import "stet/look";

@palette { color: #7ef0c8; gray: cool }

/* src/colors.stet has the same colors for the canvases. */
:root {
  --heads: rgb(214 154 62);
  --tails: rgb(48 104 148);
  --edge: white;
  --night: rgb(14 17 22);
  --chalk: rgb(236 230 218);
  --mint: rgb(126 240 200);
  --font-heading: "Iowan Old Style", "Palatino Linotype", Palatino, Georgia, serif;
}

body { background: #171b22 }

main { max-width: 90rem; margin-inline: auto; padding: 1rem 1.5rem 2rem }

.stage { position: relative; height: 26rem; overflow: hidden; border-radius: 12px; background: var(--night) }
.stage canvas { position: absolute; inset: 0; width: 100%; height: 100% }
