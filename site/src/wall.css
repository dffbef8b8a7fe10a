.wall { min-height: 29rem }

.bare {
  max-width: 27rem;
  margin: auto;
  padding: 1rem;
  color: var(--faded);
  font-size: 1.3rem;
  font-style: italic;
  text-align: center;
}

.doubt { flex: 1 1 16rem }
.doubt p { margin: 0.35rem 0 0; color: var(--faded) }
.bar { height: 6px; max-width: 27rem; border-radius: 3px; background: #ffffff1c }
.bar div { height: 100%; border-radius: inherit; background: var(--grain); transition: width 1s }
