@import "stet/look";

@palette { color: #1f6470; gray: warm }

:root {
  --radius: 10px;
  --font-heading: "Iowan Old Style", "Palatino Linotype", Palatino, Georgia, "Liberation Serif", serif;
  --paper: light-dark(#f5eddc, #191b20);
  --sheet: light-dark(#fffbf1, #23262d);
  --inset: light-dark(#f3ead6, #30343d);
  --rule: light-dark(#e2d5b8, #3d424d);
  --bad: light-dark(#ac3526, #ff9c8c);
}

html, body { background: var(--paper) }

h1, h2, h3, p { margin: 0 }
h2, h3 { font-family: var(--font-heading) }

.sheet { padding: .9rem 1rem; border: 1px solid var(--rule); border-radius: 14px; background: var(--sheet); --background: var(--sheet) }
dialog { width: 36rem; background: var(--sheet) }
dialog h2 { font-size: 1.5rem; outline: none }

/* Notices go over the sky, where they cover nothing that matters. */
.toasts { --toasts-inset: 4.5rem auto auto 1rem }

.tint-blue { --tint: #3574cf; --tint-light: #b5d5fa; --tint-dark: #1b3f7c }
.tint-green { --tint: #23a065; --tint-light: #a6e8bf; --tint-dark: #115536 }
.tint-red { --tint: #dd4338; --tint-light: #fbaa98; --tint-dark: #7f1e1a }
.tint-white { --tint: #fffdf6; --tint-light: #efe4cc; --tint-dark: #85775c }
.tint-violet { --tint: #9558c8; --tint-light: #ddc0f4; --tint-dark: #502877 }
.tint-gold { --tint: #eab226; --tint-light: #fdeca6; --tint-dark: #80590a }
.tint-silver { --tint: #a3afbc; --tint-light: #e2e9f0; --tint-dark: #444f5c }

.thumbnail { width: var(--thumbnail, 1.75rem); height: var(--thumbnail, 1.75rem); flex: none }

/* The ways in which the magpie moves her head. */
@keyframes peer { 0%, 30%, 70%, 100% { transform: none } 36%, 62% { transform: rotate(-24deg) } }
@keyframes snub { to { transform: rotate(34deg) } }
@keyframes peck { 50% { transform: translate(-8px, 10px) rotate(-48deg) } }

@media (prefers-reduced-motion: reduce) {
  svg, svg * { animation: none !important; transition: none !important }
}
