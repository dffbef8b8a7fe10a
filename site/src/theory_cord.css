p { margin: 0.6rem; color: var(--faded); font-style: italic; line-height: 1.2 }

.pair {
  display: grid;
  grid-template-columns: repeat(2, minmax(0, 7.5rem));
  justify-content: center;
  padding: 0.8rem 0.5rem 0.4rem;
  border-radius: 10px;
  background: var(--timber);
  text-align: center;
}

figure { margin: 0 }
figcaption { margin-block: 0; color: var(--ink); font-size: 1rem; font-weight: 700 }
