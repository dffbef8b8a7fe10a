p { margin: 0.6rem; color: var(--faded); font-style: italic; line-height: 1.2 }
