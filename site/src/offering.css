form { display: grid; gap: 0.6rem; padding: 0 1.1rem 1rem }
.measure { display: grid; grid-template-columns: 1fr 6rem; gap: 0 1rem; align-items: center }
#pile { font-size: 1.4rem; font-weight: 700; text-align: center }
.choices { display: grid; grid-template-columns: 1fr 6rem; gap: 1rem }
.left, small { margin: 0; color: var(--faded); text-align: center }

/* This is as tall without "Take back", so that the page doesn't jump as the button comes and goes. */
.allowance { display: flex; align-items: center; min-height: 2.75rem }
.allowance button { margin-right: 0.6rem }
.left { flex: 1 }

/* On a tablet the panel has the whole width, so the picture goes beside the form. */
@media (36rem <= width < 60rem) {
  .panel { display: grid; grid-template-columns: 1fr 1fr; align-items: center }
  .panel > :global(.scene) { grid-row: span 2 }
}
