/* The variables come from the time of day, in views/window.css. */
stop { transition: stop-color 1.5s }
.zenith { stop-color: var(--zenith) }
.horizon { stop-color: var(--horizon) }

.sun { transform: var(--sun); transition: transform 2s ease-in-out }
.stars { opacity: var(--darkness); transition: opacity 1.5s }

.clouds {
  opacity: calc(.8 - .75 * var(--darkness));
  transition: opacity 1.5s;
  animation: drift 40s ease-in-out infinite alternate;
}

.duck { animation: drift 14s ease-in-out infinite alternate }

.frame { fill: #e9d9b8 }
.ledge { fill: #f8eed8 }

@keyframes drift { to { transform: translateX(50px) } }
