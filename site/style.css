@import "stet/look";

@palette { color: #5af5be; gray: cool }

/* These are all of the layouts. CSS can't name a query, so each one in this sheet and in src/views
   is made of these very words, under a line that names them. src/layout.tests checks that.

   narrow = (max-width: 44rem)
     An upright phone. The top bar and the dock stack their parts.

   low = (max-height: 32rem)
     Any low window, however narrow. The timeline is thinner. Words are smaller here and in narrow.

   sideways = (min-width: 34rem) and (max-height: 32rem)
     A phone on its side, or a window as low. Everything tightens to leave the floor half of the
     height, and the cards lie one above another. This comes after narrow, and overrides it.

   sideways-touch = (min-width: 34rem) and (height < 40rem) and (orientation: landscape) and (pointer: coarse)
     A touch screen on its side, which may be too tall for sideways but still has large buttons.
     Only the top bar, the cargo and the words on the floor tighten, since that's room enough.

   The rest each change one part:

   no-portraits = (max-width: 68rem)
     The species' cards have no room for their pictures.

   small-title = (max-width: 64rem)
     The top bar is short of room. A sideways window that's any wider keeps its title.

   panel-on-top = (max-width: 56rem)
     The panel lies over the floor, and not beside it.

   close-in = (width < 600px)
     The view starts close in on the whale. This has to match narrow_frame in src/viewport.stet. */

:root {
  --font-heading: "Iowan Old Style", "Palatino Linotype", Palatino, Georgia, serif;
  --abyss: #01040a;
  --panel: #06111c;
  --raised: #0c1c2b;
  --edge: #1b3347;
  --ivory: #efe6cf;
  --canyon: #5af5be;
}

/* The look's grays become the blues of deep water. */
:root, .dark {
  --background: var(--panel);
  --popover: var(--raised);
  --muted: var(--raised);
  --secondary: var(--edge);
  --accent: var(--edge);
  --border: var(--edge);
}

/* paint/creatures.stet has the same colors, for the canvas. */
.species-worms { --species: rgb(255 110 155) }
.species-crabs { --species: rgb(100 210 255) }
.species-clams { --species: rgb(255 200 90) }

body { background: var(--abyss) }

.game {
  display: grid;
  grid-template: "top top" auto "stage side" minmax(0, 1fr) "dock dock" auto / minmax(0, 1fr) auto;
  height: 100dvh;
}

.dock {
  grid-area: dock;
  display: grid;
  grid-template: "timeline timeline" "cargo outlook" / minmax(0, min(28rem, 42%)) minmax(0, 50rem);
  justify-content: center;
  gap: 0.3rem 1.5rem;
  padding: 0.3rem 1rem 0.6rem;
  background: var(--panel);
  border-top: 1px solid var(--edge);
}

.timeline { grid-area: timeline }
.cargo { grid-area: cargo }
.outlook { grid-area: outlook }

/* A revision's bar takes their room, so that the seafloor keeps its size. */
.reviser { grid-area: timeline / cargo / cargo / cargo }
.revising > :is(.timeline, .cargo) { visibility: hidden }

.toasts { --toasts-inset: auto 1rem 14rem auto }

h1, h2 { font-family: var(--font-heading); color: var(--ivory); font-weight: 500; letter-spacing: 0.01em }

dialog { background: var(--panel); border: 1px solid var(--edge) }
dialog.roomy { width: min(56rem, 100vw - 1.5rem); max-width: none }
dialog.roomy > header { display: flex; align-items: center; justify-content: space-between }
dialog.roomy h2 { font-size: 1.5rem }

/* Layout: narrow */
@media (max-width: 44rem) {
  .dock { grid-template: "timeline" "cargo" "outlook" / minmax(0, 1fr); gap: 0.2rem; padding: 0.5rem }
  .toasts { --toasts-inset: auto 1rem min(18rem, 50dvh) auto; max-height: 50dvh; overflow: auto }
}

/* Layout: sideways */
@media (min-width: 34rem) and (max-height: 32rem) {
  .dock {
    grid-template: "timeline timeline" "cargo outlook" / minmax(0, min(28rem, 60%)) minmax(0, 50rem);
    gap: 0.2rem 0.5rem;
    padding: 0.2rem 0.5rem;
  }

  .toasts { --toasts-inset: auto 0.2rem 0.2rem auto; width: 39vw; max-height: 100dvh; overflow: auto }
  .toast { gap: 0.2rem; padding: 0.2rem 0.2rem 0.2rem 0.5rem; font-size: 0.75rem; line-height: 1.2 }
}
