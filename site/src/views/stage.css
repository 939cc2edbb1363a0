.stage { grid-area: stage; position: relative; overflow: hidden; background: var(--abyss) }

canvas { position: absolute; inset: 0; width: 100%; height: 100%; touch-action: none }
#sea { cursor: crosshair; outline-offset: -2px }

.guidance {
  position: absolute;
  inset: 0.8rem 1rem auto;
  display: grid;
  justify-items: center;
  gap: 0.5rem;
  text-align: center;
  pointer-events: none;
}

p { margin: 0 }

.story, .next-step, .caption {
  padding: 0.3rem 0.9rem;
  background: #06111cd9;
  border: 1px solid var(--edge);
  border-radius: 1rem;
}

.story { font: italic 1.2rem var(--font-heading); color: var(--ivory); background: var(--panel) }
.next-step, .caption { font-size: 0.875rem }

.caption {
  position: absolute;
  display: grid;
  line-height: 1.3;
  width: max-content;
  text-align: center;
  translate: -50%;
  pointer-events: none;
}

.caption strong { font-weight: 500; color: var(--ivory) }

.current {
  position: absolute;
  inset: auto 8rem 0.6rem 1rem;
  font-size: 0.8rem;
  color: #a5bed0;
  pointer-events: none;
}

/* Layout: narrow, low */
@media (max-width: 44rem), (max-height: 32rem) {
  .story { font-size: 1rem }
  .next-step { font-size: 0.8rem }
}

/* The words keep to the east of the whale, which a low floor leaves no room to pass above. */
/* Layout: sideways, sideways-touch */
@media (min-width: 34rem) and (max-height: 32rem),
  (min-width: 34rem) and (height < 40rem) and (orientation: landscape) and (pointer: coarse) {
  .guidance { inset: 0.3rem 0.5rem auto; gap: 0.2rem }
  .story, .next-step { margin-left: calc(50% - 4.5rem); padding: 0.15rem 0.6rem; line-height: 1.25 }
  .story { font-size: 0.85rem }
  .current { bottom: 0.2rem; line-height: 1.2 }
}

/* A floor that starts close in has the whale's sign in that corner. The 600px has to match
   narrow_frame in viewport.stet, which decides that. */
/* Layout: sideways and close-in */
@media (min-width: 34rem) and (max-height: 32rem) and (width < 600px) {
  .current { left: calc(50% - 4rem) }
}
