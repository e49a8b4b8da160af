.magpie { transition: transform ease-in-out; pointer-events: none }
.in-air, .is-flying .on-foot { opacity: 0 }
.is-flying .in-air { opacity: 1 }
.is-sulking { --head-motion: snub .35s forwards }
.is-eating { --head-motion: peck .32s 4 }

/* She keeps flapping until she has reached the nest. */
.is-roosting .in-air { animation: shown 1.1s }
.is-roosting .on-foot { animation: hidden 1.1s }

.wares { transition: transform .35s ease-out }
.morsel { animation: drop .22s ease-in }

@keyframes shown { from, to { opacity: 1 } }
@keyframes hidden { from, to { opacity: 0 } }
@keyframes drop { from { transform: translateY(-26px); opacity: 0 } }
