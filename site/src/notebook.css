.notebook { display: flex; flex-wrap: wrap; gap: 0.8rem 1.5rem }
.notebook > div { flex: 1 1 31rem }
h2 { display: inline; margin-right: 0.7rem }
p { display: inline-block; margin: 0; color: #5a4430 }
ul { display: flex; flex-wrap: wrap; gap: 0.5rem; margin: 0.6rem 0 0; padding: 0; list-style: none }

li {
  width: 4.6rem;
  min-height: 6.2rem;
  margin: 0;
  padding: 0.35rem;
  border-radius: 9px;
  background: var(--timber);
}

.notebook > div:has(.with-meanings) { flex-basis: 52rem }
.with-meanings { display: grid; grid-template-columns: repeat(auto-fill, minmax(8.1rem, 1fr)) }
.with-meanings li { display: grid; gap: 0.35rem; width: auto }
.with-meanings li:not(.unseen) { align-content: start }

label, .unseen { display: grid; gap: 0; place-content: center; justify-items: center }
label small { color: var(--faded) }
input { width: 100%; height: 1.9rem; min-height: 0; padding: 0; text-align: center }

.unseen { border: 1.5px dashed #8a7150; background: none; color: #5a4430; text-align: center }
.unseen b { font-size: 1.5rem }
.unseen small { color: inherit; line-height: 1.1 }

textarea {
  flex: 1 1 13rem;
  width: auto;
  min-height: 6.4rem;
  padding: 0 0.4rem;
  border: 0;
  background: repeating-linear-gradient(transparent 0 calc(1.6rem - 1px), #8a715066 0 1.6rem) local;
  box-shadow: none;
  color: inherit;
  line-height: 1.6rem;
}

textarea::placeholder { color: #6b553b; font-style: italic }
