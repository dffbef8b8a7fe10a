.guide { width: 50rem; max-width: calc(100vw - 1.5rem) }
h3 { color: var(--grain); font-size: 1.05rem }

.examples {
  display: grid;
  grid-template-columns: repeat(auto-fill, minmax(min(17rem, 100%), 1fr));
  gap: 0.6rem;
}

figure {
  display: grid;
  grid-template-columns: 4rem 1fr;
  gap: 1rem;
  margin: 0;
  padding: 0.6rem 0.7rem 0.2rem 0.3rem;
  border-radius: 10px;
  background: #33251e;
}

.tag { font-size: 1rem; text-align: center }
figcaption { align-self: center; margin: 0; color: var(--faded); font-size: 1rem; line-height: 1.3 }
figcaption b { display: block; color: var(--paper) }

/* The guide is long, so its button stays in reach. */
footer { position: sticky; bottom: 0; z-index: 2; pointer-events: none }
footer button { box-shadow: 0 2px 14px #000; pointer-events: auto }
