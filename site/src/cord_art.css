.cord {
  display: block;
  width: 100%;
  max-width: 88px;
  margin-inline: auto;
  overflow: visible;
  filter: drop-shadow(3px 4px 2px #0007);
  transform-origin: top;
  animation: sway 2.4s ease-out;
}

text { fill: var(--paper); font-size: 15px }
.fray { stroke: #b9a07a; stroke-width: 1.3; stroke-linecap: round }

/* Forced colors change the wall but not a drawing, and a shadow would smudge dark chalk. */
@media (forced-colors: active) {
  .cord { filter: none }
  text { fill: CanvasText }
}

@keyframes sway {
  0% { rotate: 4deg }
  30% { rotate: -2.5deg }
  60% { rotate: 1.2deg }
  85% { rotate: -0.4deg }
}
