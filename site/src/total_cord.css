.basket { display: flex; gap: 0.35rem; padding: 0 1.1rem 0.9rem }

.basket button {
  flex: 1 1 0;
  flex-direction: column;
  gap: 0;
  min-width: 0;
  height: auto;
  padding: 0.3rem 0;
  border: 1px solid #f0c46355;
  background: #0005;
}

.basket button:hover:enabled { background: #f0c46326 }

.basket small { font-size: min(0.95rem, 3.4cqw) }

.tag { font-size: 1rem }

.total {
  min-height: 5rem;
  padding: 0.6rem 0 1.6rem;
  outline: none;
  background: repeating-linear-gradient(#b9a07a 0 3px, #9a8464 0 4px) center / 4.5px 100% no-repeat;
}

.total :global(ul) { gap: 0 }

.total :global(li) {
  display: flex;
  gap: 0;
  justify-content: center;
  min-height: 0;
  padding: 0;
  border: 0;
  background: none;
  box-shadow: none;
}

.total :global(li > div) { display: contents }

.total :global(button) {
  display: grid;
  flex: none;
  place-items: center;
  width: 2rem;
  height: 2rem;
  min-height: 0;
  margin: 0;
  padding: 0;
  color: var(--faded);
}

.total :global(button:not(.untie)) { padding: 0.5rem 0.65rem }
.untie:hover { color: #ffb199 }

p {
  margin: 0.4rem 0.6rem;
  color: var(--faded);
  font-size: 0.9rem;
  font-style: italic;
  line-height: 1.2;
}
