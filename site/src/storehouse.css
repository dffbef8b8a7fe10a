header { padding-bottom: 0 }
.speech { min-height: 0; padding-block: 0.3rem 0.6rem }

.pegs {
  --overhang: min(1rem, 4cqw);
  grid-template-columns: repeat(3, minmax(0, 1fr)) minmax(calc(7.2rem + var(--overhang)), 1.2fr);
  padding: 0;
}

/* A cord's chalk reaches into the next column, where the total has its handles. */
.pegs > li:last-child { margin-left: var(--overhang) }

.tag { display: grid; gap: 0; padding: 0.05rem 0.3rem 0.3rem; font-size: 1rem; font-weight: 700 }

input {
  width: min(3.1rem, 15cqw);
  height: 2rem;
  min-height: 0;
  padding: 0;
  font-size: 1.15rem;
  text-align: center;
}

footer { row-gap: 0 }
[role=status] { flex-basis: 100% }
.fault { padding: 0 0 0.6rem; color: #ffb199 }
small { flex: 1 1 10rem; color: var(--faded) }
