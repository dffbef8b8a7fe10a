.theory, #start-theory { margin-top: 0.8rem }
.theory { padding-top: 0.6rem; border-top: 1px solid #8a715066 }

header { display: flex; flex-wrap: wrap; gap: 0.2rem 0.7rem; align-items: center }
h3 { margin: 0; color: inherit; font-size: 1.1rem; outline: none }
p { flex: 1 1 auto; margin: 0 }

button { background: var(--timber); color: var(--paper) }
button:hover:enabled { background: #4a362b }
:is(button, input, .ways select):focus-visible { outline: 2px solid var(--ink); outline-offset: 2px }

.ways { display: flex; flex-wrap: wrap; gap: 0.5rem; margin-top: 0.5rem }
label { flex: 1 1 6.6rem; gap: 0.1rem; min-width: 0; color: inherit }
.long { flex-basis: 14rem }
select { width: 100%; min-width: 0 }

.try {
  display: grid;
  grid-template: auto 1fr / minmax(0, 1fr) 9rem;
  gap: 0.2rem 0.8rem;
  max-width: 24rem;
  margin-top: 0.7rem;
}

.try small { color: #5a4430; line-height: 1.2 }
.tried { grid-area: 1 / 2 / 3 / 3; border-radius: 9px; text-align: center }
.tried:has(.tag) { padding: 0.6rem 0 0.3rem; background: var(--timber) }
