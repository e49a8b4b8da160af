.patterns { display: grid; grid-template-columns: repeat(3, minmax(0, 1fr)); gap: .5rem; --blank-strength: 100%; --blank-dashes: none }
.patterns button { display: grid; grid-template-columns: 100%; align-content: start; height: auto; padding: .5rem; white-space: normal }
