.plaque { flex: 1; display: grid; grid-template-columns: minmax(0, 1fr) 7.9rem; gap: .6rem; align-items: center; padding: .75rem }
.picture { width: 100%; max-width: 20rem; margin: auto; filter: drop-shadow(0 2px 3px #0004) }

.tessera { transition: fill 1.2s .2s }
.tessera.bare { fill: #f1eadb }
.piece { animation: press .45s ease-out }

.needs { display: grid; gap: .2rem; margin: .6rem 0 0; padding: 0; font-size: .85rem; --thumbnail: 1.35rem; --blank-strength: 100%; --blank-dashes: none }
.needs li { display: flex; align-items: center; gap: .2rem }

@keyframes press { from { transform: scale(2.4) rotate(-20deg); opacity: 0 } }
