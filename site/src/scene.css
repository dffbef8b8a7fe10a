.scene { display: block; width: 100% }
.stars, .birds, .glints, .surf, .hem { fill: none; stroke-linecap: round }
.stars { stroke: #fff3d6; stroke-width: 2 }
.birds { stroke: #2c1c38; stroke-width: 1.6 }
.glints { stroke: #ffc583; stroke-width: 2.5; animation: lap 4s ease-in-out infinite alternate }
.surf { stroke: #e9c9b877; stroke-width: 2.5 }
.hem { stroke: #dba35b; stroke-width: 2; stroke-dasharray: 2 6 }
.in-hand { transition: translate 0.3s ease-out }

.grain { fill: #f0c463; stroke: #7a4a17; stroke-width: 0.7; animation: pour 0.25s ease-out }
.shade-1 { fill: #e2a943 }
.shade-2 { fill: #f8da8c }

@keyframes pour { from { scale: 0 } }
@keyframes lap { from { translate: -3px; opacity: 0.5 } to { translate: 3px } }
