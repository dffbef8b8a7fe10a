#start-theory { align-self: end }

.theory {
  display: flex;
  flex: 1 1 100%;
  flex-wrap: wrap;
  gap: 0.8rem 1.5rem;
  padding-top: 0.7rem;
  border-top: 1px solid #8a715066;
}

.statement { flex: 3 1 31rem }
header { display: flex; gap: 0.7rem; align-items: center; justify-content: space-between }
h3 { margin: 0; color: inherit; font-size: 1.1rem; outline: none }
.tally { margin: 0; font-weight: 700 }

.command { background: var(--timber); color: var(--paper) }
.command:hover { background: #4a362b }
:is(.command, input, select):focus-visible { outline: 2px solid var(--ink); outline-offset: 2px }

.ways {
  display: grid;
  grid-template-columns: repeat(auto-fill, minmax(7rem, 1fr));
  gap: 0.5rem;
  margin-top: 0.5rem;
}

label { gap: 0.1rem; min-width: 0; color: inherit }
.long { grid-column: span 2 }
select { width: 100%; min-width: 0 }
.meaning { width: 100%; min-width: 0; padding-inline: 0.35rem 1.6rem; font-size: 0.95rem }

.try {
  display: grid;
  flex: 1 1 16rem;
  grid-template: auto 1fr / minmax(0, 1fr) 9rem;
  gap: 0.2rem 0.8rem;
  max-width: 22rem;
}

.try small { color: #5a4430; line-height: 1.2 }
.tried { grid-area: 1 / 2 / 3 / 3; border-radius: 9px; text-align: center }
.tried:has(.tag) { padding: 0.6rem 0 0.3rem; background: var(--timber) }
