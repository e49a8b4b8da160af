.picture { display: block; width: 100%; max-width: 20rem; margin: auto; filter: drop-shadow(0 2px 3px #0004) }

.tessera { transition: fill 1.2s .2s }
.tessera.bare { fill: #f1eadb }
.piece { animation: press .45s ease-out }

@keyframes press { from { transform: scale(2.4) rotate(-20deg); opacity: 0 } }
