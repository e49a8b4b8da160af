.black { fill: #1b1e2a }
.white { fill: #fffdf6 }
.beak { fill: #3b4050 }
.wing { fill: #24569c }
.green { fill: #1f7f72 }
.purple { fill: #6a55ac }
.sheen { fill: none; stroke: #4fb0c8; stroke-width: 2.5; stroke-linecap: round }
.legs { fill: none; stroke: #2c303c; stroke-width: 4; stroke-linecap: round; stroke-linejoin: round }

.tail { transform-origin: 44px -54px; animation: flick 5s ease-in-out infinite }
.flapping { animation: flap .17s ease-in-out infinite alternate }
.quivering { transform-origin: 0 -58px; animation: quiver .12s infinite alternate }

/* Whoever draws her can set --head-motion to any of the head's animations, which are in style.css. */
.head { transform-origin: -30px -108px; animation: var(--head-motion, peer 6s infinite) }

@keyframes flick { 0%, 84%, 100% { transform: none } 90% { transform: rotate(-13deg) } }
@keyframes quiver { to { transform: rotate(-16deg) } }
@keyframes flap { to { transform: scaleY(-.7) } }
