.limb, .fingers, .stitch, .weave, .shells, .lines, .eyes {
  fill: none;
  stroke-linecap: round;
  stroke-linejoin: round;
}

.limb { stroke-width: 13 }
.fingers { stroke-width: 4.6 }
.stitch { stroke: #f0c463; stroke-width: 2.5; stroke-dasharray: 1 6 }
.weave { stroke: #f0c463; stroke-width: 2.2 }
.shells { stroke: #f7efdc; stroke-width: 5.5; stroke-dasharray: 0.1 7.3 }
.lines { stroke: #4a2615; stroke-width: 1.5 }

.eyes {
  stroke: #24120a;
  stroke-width: 4.4;
  animation: blink 5s infinite;
  transform-origin: 0 -158px;
}

.head { transform-origin: 0 -130px; transition: rotate 0.5s }
.bowed { rotate: -9deg }

.far { transform-origin: -56px -76px; --swing: 16deg }
.near { transform-origin: 8px -74px; --swing: -5deg }
.busy { animation: work 0.19s ease-in-out infinite alternate }

@keyframes work { to { rotate: var(--swing) } }
@keyframes blink { 0%, 94%, 100% { scale: 1 } 97% { scale: 1 0.1 } }

.portrait {
  flex: none;
  width: 5.5rem;
  border-radius: 50%;
  background: linear-gradient(#4a2c5a, #e9895a);
}
