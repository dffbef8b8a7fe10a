@import "stet/look";

@palette { color: #e9b44c; gray: warm }

:root {
  --font-sans: "Iowan Old Style", "Palatino Linotype", Palatino, Charter, "Liberation Serif", serif;
  --font-heading: var(--font-sans);
  --font-size: 1.0625rem;
  --grain: #f0c463;
  --paper: #f3e6c8;
  --faded: #c7b497;
  --ink: #2a1a10;
  --timber: #2a1e19;
}

body {
  min-height: 100dvh;
  background: radial-gradient(90rem 40rem at 15% 0, #35213a, transparent) no-repeat #16111a;
}

button.primary {
  border-color: transparent;
  background: var(--grain);
  color: var(--ink);
  font-weight: 700;
}

button.primary:hover:enabled { background: #ffdb86 }
input { accent-color: var(--grain) }

.panel, .wall {
  overflow: hidden;
  border: 1px solid #ffffff14;
  border-radius: 14px;
  background: var(--timber);
  box-shadow: 0 8px 24px #0006;
}

h2 { color: var(--paper); outline: none }
:where(main) h2 { margin: 0; font-size: 1.2rem }
dialog h2 { font-size: 1.4rem }

.paper {
  padding: 0.8rem 1.1rem 1rem;
  border-radius: 14px;
  background: linear-gradient(#eadab6, #dfcaa0);
  color: var(--ink);
}

.paper h2 { color: inherit }

.speech {
  min-height: 4.4rem;
  margin: 0;
  padding: 0.8rem 1.1rem;
  color: var(--paper);
  font-style: italic;
  line-height: 1.3;
}

.speech::before { content: "“" }
.speech::after { content: "”" }

/* A wall is a woven mat with a beam across it, and the beam has a peg for each cord. */
.wall {
  container-type: inline-size;
  display: flex;
  flex-direction: column;
  background:
    radial-gradient(120% 90% at 30% 0, #ffb35c1f, transparent),
    repeating-linear-gradient(45deg, #0000001c 0 2px, transparent 2px 13px),
    repeating-linear-gradient(-45deg, #0000001c 0 2px, transparent 2px 13px),
    var(--timber);
}

.wall > :is(header, footer) {
  display: flex;
  flex-wrap: wrap;
  gap: 0.6rem 1rem;
  align-items: center;
  justify-content: space-between;
  padding: 0.7rem 1.1rem;
}

.wall > footer { margin-top: auto; background: #0004 }

.pegs {
  --beam: linear-gradient(#96653a, #6d4323 14px, #4c2c16 20px, #0005 20px, transparent);
  isolation: isolate;
  display: grid;
  grid-template-columns: repeat(var(--pegs, 10), minmax(0, 1fr));
  margin: 0;
  padding: 0 0.9rem 0 0;
  list-style: none;
}

/* The storehouse's cords hang from one thick rope instead. */
.old-record {
  --beam: repeating-linear-gradient(120deg, #a58c66 0 5px, #4d3c28 7px 9px) 0 4px / 100% 12px no-repeat;
}

.pegs > li {
  position: relative;
  min-height: 3.5rem;
  margin: 0;
  padding: 28px 0 0.6rem;
  background:
    radial-gradient(circle at 50% 10px, #dcae72 4px, #2a170b 5px 6px, transparent 7px),
    linear-gradient(#b9a07a 0 0) 50% 10px / 3px 20px no-repeat;
  text-align: center;
}

.pegs > .free { background-size: auto, 0 0 }

/* The first peg of each row draws the whole beam. */
.pegs > li::before {
  position: absolute;
  inset: 0 auto auto 0;
  z-index: -1;
  width: 100cqw;
  height: 27px;
  background: var(--beam);
}

.pegs > :first-child::before { content: "" }

.tag {
  position: relative;
  z-index: 1;
  display: block;
  width: fit-content;
  min-width: 2.7rem;
  margin-inline: auto;
  padding: 0.05rem 0.45rem;
  border-radius: 12px 12px 4px 4px;
  background: var(--paper);
  color: var(--ink);
  font-size: 1.15rem;
  box-shadow: 2px 3px 4px #0007;
}

@container (max-width: 38rem) {
  .pegs { grid-template-columns: repeat(var(--pegs, 5), minmax(0, 1fr)) }
  .pegs > :nth-child(6)::before { content: "" }
}

@media (prefers-reduced-motion: reduce) {
  * { animation: none !important; transition: none !important }
}
