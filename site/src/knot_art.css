path { fill: none; stroke-linecap: round; stroke-linejoin: round }
.edge { stroke: #1b110c; stroke-width: 5.8 }
.strand { stroke-width: 3.9 }
.twist { stroke: #1b110c30; stroke-width: 3.9; stroke-dasharray: 0.9 2.4; stroke-linecap: butt }
.bead { stroke: #1b110c; stroke-width: 1.2 }
.shine { stroke: #ffe3b880; stroke-width: 1.6 }
.unknown { fill: var(--timber); stroke: var(--faded); stroke-width: 1.3; stroke-dasharray: 3 2.3 }
text { fill: var(--paper); font-size: 16px; font-weight: 700; text-anchor: middle }
.knot-icon { display: block; flex: none; width: 48px; height: 36px }

@media (forced-colors: active) {
  .unknown { fill: Canvas; stroke: CanvasText }
  text { fill: CanvasText }
}

[data-knot] { animation: tighten 0.3s ease-out }
@keyframes tighten { from { scale: 1.8; opacity: 0 } }
