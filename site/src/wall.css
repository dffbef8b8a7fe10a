.wall { min-height: 29rem }

.bare {
  max-width: 27rem;
  margin: auto;
  padding: 1rem;
  color: var(--faded);
  font-size: 1.3rem;
  font-style: italic;
  text-align: center;
}

.doubt { flex: 1 1 16rem }
.doubt p { margin: 0.35rem 0 0; color: var(--faded) }
.bar { height: 6px; max-width: 27rem; border-radius: 3px; background: #ffffff1c }
.bar div { height: 100%; border-radius: inherit; background: var(--grain); transition: width 1s }

.marked { display: block; width: 100%; padding: 0; border-radius: 8px; text-align: center }
.marked:hover { background: #ffffff0d }

/* Forced colors would give it a border, which would run through the chalk. */
@media (forced-colors: active) { .marked { border-width: 0 } }

/* Each mark has its own words and icon, and all are as tall, so that the cords still line up. */
.fit {
  position: relative;
  z-index: 1;
  display: grid;
  place-content: center;
  justify-items: center;
  width: min(100% - 6px, 4.4rem);
  height: 3.3rem;
  margin: 2px auto 0;
  padding-inline: 3px;
  border: 1px solid;
  border-radius: 4px 4px 8px 8px;
  background: #1b110c;
  font-size: 0.85rem;
  line-height: 1;
  white-space: normal;
}

[data-mark=fits] { color: #a9dc8b }
[data-mark=might_fit] { border-style: dashed; color: var(--grain) }
[data-mark=does_not_fit] { color: #ffb199 }

.comparison { width: 21rem }
.comparison h2 { margin-bottom: 0.7rem }
