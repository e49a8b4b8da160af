.magpie { transition: transform ease-in-out; pointer-events: none }
.in-air, .is-flying .on-foot { opacity: 0 }
.is-flying .in-air { opacity: 1 }
.is-sulking { --head-motion: snub .35s forwards }
.is-eating { --head-motion: peck .32s 4 }

/* She keeps flapping until she has reached the nest. */
.is-roosting .in-air { animation: shown 1.1s }
.is-roosting .on-foot { animation: hidden 1.1s }

.route { fill: none; stroke: #4a4f5c; stroke-width: 4; stroke-linecap: round; filter: drop-shadow(0 0 1.5px #fff); pointer-events: none }
.route path { stroke-dasharray: 1 10; animation: march .7s linear infinite }
.to-piece { stroke: #0d6a48 }
.to-owned { stroke: #d02f1e }

.youngster { animation: hop .8s ease-in-out infinite }
.wares { transition: transform .35s ease-out }
.morsel { animation: drop .22s ease-in }

@keyframes shown { from, to { opacity: 1 } }
@keyframes hidden { from, to { opacity: 0 } }
@keyframes hop { 0%, 50%, 100% { transform: none } 25% { transform: translateY(-12px) } }
@keyframes march { to { stroke-dashoffset: -11 } }
@keyframes drop { from { transform: translateY(-26px); opacity: 0 } }
