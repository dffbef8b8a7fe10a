.levels { display: grid; gap: 0.6rem }

.levels button {
  justify-content: start;
  gap: 0.7rem;
  height: auto;
  padding: 0.7rem;
  white-space: normal;
  text-align: start;
}

b { flex: none; width: 4.6rem; color: var(--grain); font-size: 1.15rem }
small { margin-left: auto; color: var(--faded) }
