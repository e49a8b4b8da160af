.plaque { flex: 1; display: grid; grid-template-columns: minmax(0, 1fr) 7.9rem; gap: .6rem; align-items: center; padding: .75rem }

.needs { display: grid; gap: .2rem; margin: .6rem 0 0; padding: 0; font-size: .85rem; --thumbnail: 1.35rem; --blank-strength: 100%; --blank-dashes: none }
.needs li { display: flex; align-items: center; gap: .2rem }
