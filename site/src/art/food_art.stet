// Drawings of food. Each is centered on the origin, and is about 24 units across.

pub view Peanut() {
  <g transform="rotate(-24)" stroke="#96662c" stroke-linecap="round">
    <path d="M0-4C4-8 12-7 12 0S4 8 0 4C-4 7-12 7-12 0S-4-7 0-4Z" fill="#e5bb78"/>
    <path d="M-8-2H8M-8 2H8" stroke-dasharray="1 3"/>
  </g>
}

pub view Cheese() {
  <g stroke="#b5800f" stroke-linejoin="round">
    <path d="M-12 0L12-3V8L-12 10Z" fill="#f7c93e"/>
    <path d="M-12 0L4-10Q10-8 12-3Z" fill="#fde58a"/>
  </g>
  <path d="M-5 3a2 2 0 1 0 .01 0ZM5 0a2.6 2.6 0 1 0 .01 0Z" fill="#d9a11c"/>
}
