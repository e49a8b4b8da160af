// The neighbors' three buildings.

pub view Houses() {
  <Cottage/>
  <Cafe/>
  <Shed/>
}

view Cottage() {
  <ellipse cx="180" cy="402" rx="124" ry="9" fill="#2f4a2a" opacity=".15"/>
  <rect x="226" y="240" width="20" height="44" fill="#a15e42"/>
  <rect x="80" y="308" width="200" height="94" fill="#f2c4a8"/>
  <path d="M80 308H280V322H80Z" fill="#dba88c"/>
  <path d="M64 314L104 256H256L296 314Z" fill="#69798c"/>
  <path d="M92 276H268M78 295H282" stroke="#566578" stroke-width="2" stroke-dasharray="16 4"/>
  <path d="M160 402V356a20 20 0 0 1 40 0V402Z" fill="#3f7f7a"/>
  <circle cx="192" cy="376" r="2.5" fill="#f4d47c"/>
  <path
    d="M146 334L180 310L214 334M151 332V402M209 332V402"
    fill="none"
    stroke="#fff7e8"
    stroke-width="5"
    stroke-linejoin="round"
  />
  <path d="M152 402H208L214 426H146Z" fill="#d8cbb4"/>
  for x in [100, 224] {
    <rect x={x - 5} y="375" width="46" height="10" rx="2" fill="#fff7e8"/>
    <path d="M{x - 10} 404a11 11 0 0 1 14-12a14 11 0 0 1 28 0a11 11 0 0 1 14 12Z" fill="#5f9560"/>
  }
}

view Cafe() {
  <path d="M384 400H612L630 450H366Z" fill="#dccfb6"/>
  <rect x="398" y="272" width="200" height="130" fill="#f6e3ae"/>
  <path d="M386 278L412 240H584L610 278Z" fill="#c26d4e"/>
  <path d="M402 259H594" stroke="#a85a40" stroke-width="2" stroke-dasharray="12 4"/>
  <rect x="444" y="286" width="108" height="24" rx="4" fill="#35564f"/>
  <text
    x="498"
    y="303"
    text-anchor="middle"
    font-size="14"
    font-family="Georgia, serif"
    fill="#fbeec6"
  >
    "CAFÉ LUIS"
  </text>
  <rect x="480" y="334" width="36" height="68" fill="#8a4b3a"/>
  for i in 0..10 {
    <path
      d="M{393 + i * 21} 316h21v18a10.5 8 0 0 1-21 0Z"
      fill={if i % 2 == 0 { "#d1604d" } else { "#fff7e8" }}
    />
  }
  for x in [412, 582] {
    <path d="M{x} 410v24m-11 3l11-4 11 4" fill="none" stroke="#35564f" stroke-width="3"/>
    <ellipse cx={x} cy="408" rx="27" ry="7" fill="#35564f"/>
  }
}

view Shed() {
  <ellipse cx="826" cy="402" rx="100" ry="8" fill="#2f4a2a" opacity=".15"/>
  <path d="M746 402V322L826 274L906 322V402Z" fill="#8fb0b0"/>
  <path
    d="M766 312V402M786 300V402M806 288V402M826 276V402M846 288V402M866 300V402M886 312V402"
    stroke="#7a9c9e"
    stroke-width="2"
  />
  <path
    d="M734 328L826 272L918 328"
    fill="none"
    stroke="#6a4c3c"
    stroke-width="11"
    stroke-linecap="round"
    stroke-linejoin="round"
  />
  <path
    d="M794 336H838V401H794ZM794 336L838 401M838 336L794 401"
    fill="#b98a5c"
    stroke="#f3e6cc"
    stroke-width="3"
  />
  <path d="M856 403H914M864 403V420M906 403V420" stroke="#8a6542" stroke-width="6"/>
  <path d="M938 392V436" stroke="#8a6542" stroke-width="5"/>
  <path d="M921 394V382q0-8 8-8h18q8 0 8 8v12Z" fill="#69798c"/>
}

// Each is the left, top, width and height of a window.
const panes = [
  (100, 334, 36, 40), (224, 334, 36, 40), (414, 346, 52, 34), (530, 346, 52, 34),
  (856, 336, 32, 28),
]

// These are drawn apart from their walls, so that they can shine through the dark.
pub view Windows() {
  <g stroke="#fff7e8" stroke-width="3">
    for i, (x, y, width, height) in panes key i {
      <rect class="pane" x={x} y={y} width={width} height={height}/>
      <path d="M{x} {y + height / 3}h{width}" stroke-width="2"/>
    }
  </g>
}
