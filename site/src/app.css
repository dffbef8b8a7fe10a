.page {
  background: none;
  max-width: 84rem;
  margin-inline: auto;
  padding: 1rem clamp(0.6rem, 2vw, 1.5rem) 2rem;
}

.masthead {
  display: flex;
  flex-wrap: wrap;
  gap: 0.5rem 1rem;
  align-items: center;
  margin-bottom: 1rem;
}

hgroup { display: flex; flex: 1 1 auto; flex-flow: row wrap; gap: 0 1rem; align-items: baseline }
h1 { margin: 0; color: var(--grain); font-size: 1.9rem }
hgroup p { margin: 0; color: var(--faded); font-style: italic }
.tools { display: flex; flex-wrap: wrap }
.tools button { padding-inline: min(0.55rem, 1.2vw) }

main { display: grid; grid-template-columns: minmax(0, 1fr); gap: 1rem }

@media (min-width: 60rem) {
  [data-stage=offering] { grid-template-columns: minmax(20rem, 3fr) minmax(0, 7fr) }
  [data-stage=offering] > :global(.notebook) { grid-column: 1 / -1 }

  main:not([data-stage=offering]) { grid-template-columns: minmax(26rem, 3fr) minmax(0, 5fr) }
  main > :global(:is(.storehouse, .outcome)) { grid-row: span 2; align-self: start }
  [data-stage=storehouse] { grid-template-rows: 1fr auto }
}
