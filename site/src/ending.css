.won { border-color: #f0c46399; box-shadow: 0 0 40px #f0c46338; animation: glow 2s ease-out }
@keyframes glow { from { box-shadow: 0 0 120px 20px #f0c463aa } }

.farewell { display: flex; gap: 1rem; align-items: center; padding: 1.1rem }
.farewell h2 { color: var(--grain); font-size: 1.5rem }
.speech { min-height: 0; padding: 0.3rem 0 0 }

.pegs { --pegs: 4 }
.tag { min-width: 4.2rem; padding-block: 0.25rem; font-size: 0.95rem; line-height: 1.15 }
.tag b { font-size: 1.5rem }
.mark { color: #25612c }
.missed .mark { color: #a12a17 }
footer { color: var(--faded) }

.secrets p { margin: 0.3rem 0 0 }

ul {
  display: grid;
  grid-template-columns: repeat(auto-fill, minmax(min(17rem, 100%), 1fr));
  gap: 0.5rem 1.2rem;
  margin: 0.8rem 0;
  padding: 0;
}

ul li { display: flex; gap: 0.7rem; align-items: center; margin: 0; line-height: 1.2 }
ul :global(.knot-icon) { border-radius: 8px; background: var(--timber) }

.reckoning {
  display: grid;
  gap: 0.6rem;
  justify-items: start;
  margin-top: 0.7rem;
  padding-top: 0.3rem;
  border-top: 1px solid #8a715066;
}
