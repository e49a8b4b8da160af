// The sky, the hills and all that never moves, apart from the houses.
import ./layout { height, nest, width }

pub view Sky() {
  <linearGradient id="sky" x2="0" y2="1">
    <stop class="zenith" offset="0"/>
    <stop class="horizon" offset="1"/>
  </linearGradient>
  <rect width={width} height="180" fill="url(#sky)"/>
  <g class="sun" fill="#fff1b8"><circle r="46" opacity=".35"/><circle r="29"/></g>
  <g class="clouds" fill="#fff">
    <path d="M250 78a16 16 0 0 1 20-20a24 24 0 0 1 46-4a17 17 0 0 1 26 24Z"/>
    <path d="M470 56a12 12 0 0 1 16-14a18 18 0 0 1 34 0a11 11 0 0 1 16 14Z"/>
    <path d="M742 64a11 11 0 0 1 14-14a16 16 0 0 1 30 0a10 10 0 0 1 14 14Z"/>
  </g>
}

pub view Stars() {
  <g class="stars" fill="#fff6d8">
    for i in 0..22 {
      <circle cx={30 + i * 197 % 560} cy={24 + i * i * 13 % 72} r={1 + i % 2}/>
    }
    <path d="M250 38a26 26 0 1 0 24 38a22 22 0 0 1-24-38Z"/>
  </g>
}

pub view Hills() {
  <path fill="#a9c8b4" d="M0 128Q110 88 240 122T500 116T760 112T1000 100V300H0Z"/>
  for i in 0..9 {
    <Tree x={40 + i * 61 + i * i % 5 * 6} y={146 - i % 3 * 3} size={0.26}/>
  }
  <path fill="#b7d190" d="M0 156Q200 128 460 152Q620 156 740 132T1000 136V400H0Z"/>
  <path fill="#a3c57f" d="M0 250Q160 214 340 272Q560 200 720 246T1000 236V{height}H0Z"/>
  <path fill="#e6d5a8" d="M842 168Q700 214 680 270T700 460H650Q620 330 660 264T834 166Z"/>
  <Pond/>
  <Kiln/>
  <NestTree/>
  <Tree x={70} y={262} size={0.8}/>
  <Tree x={530} y={226} size={0.5}/>
  <Tree x={334} y={384} size={0.85}/>
  <Tree x={962} y={330} size={0.8}/>
  <g fill="none" stroke="#7fa862" stroke-width="1.5" stroke-linecap="round">
    for i in 0..22 {
      <path d="M{36 + i * 283 % 600} {410 + i * 17 % 40}l-3-6m3 6v-8m0 8l3-6"/>
    }
  </g>
}

view Tree(x: Int, y: Int, size: F64) {
  <g transform="translate({x} {y}) scale({size})">
    <ellipse rx="34" ry="6" fill="#2f4a2a" opacity=".15"/>
    <path d="M-5 0L-3-50H3L5 0Z" fill="#7a5a40"/>
    <path d="M-26-34a22 22 0 0 1-8-40a32 32 0 0 1 62-10a26 26 0 0 1-2 50Z" fill="#5f9560"/>
    <path d="M-26-66a24 24 0 0 1 44-22q-8 22-44 22Z" fill="#7aad6c"/>
  </g>
}

view Pond() {
  <path fill="#d9d2a0" d="M200 206C200 168 420 164 424 204S340 244 300 238S200 232 200 206Z"/>
  <path fill="#8cc3d2" d="M218 206C220 180 404 176 406 204S340 232 302 228S218 224 218 206Z"/>
  <path
    d="M250 204h24m66 10h30m-50-20h18"
    stroke="#d9f0f2"
    stroke-width="2"
    stroke-linecap="round"
  />
  <path d="M392 230v-22m6 22l3-26m4 24l6-18" stroke="#5f8a4e" stroke-width="2"/>
  <g class="duck">
    <path d="M290 206q8 3 16-1q-1 10-11 9q-7-1-5-8Zm1-8a4 4 0 1 0 .01 0Z" fill="#fffaf0"/>
    <path d="M287 201l-5 2 5 1Z" fill="#e8923c"/>
  </g>
}

view Kiln() {
  <path d="M868 168V136L894 122L920 136V168Z" fill="#c9a27e"/>
  <path d="M864 138L894 120L924 138" fill="none" stroke="#7d5a48" stroke-width="5"/>
  <path d="M802 170C798 124 828 116 830 76H852C854 116 884 124 880 170Z" fill="#b9714f"/>
  <path d="M846 76H852C854 116 884 124 880 170H862C868 126 846 116 846 76Z" fill="#a15e42"/>
  <path d="M827 76H855M825 104H857M808 134H874" stroke="#7d4834" stroke-width="4"/>
  <path d="M829 170V156a11 11 0 0 1 22 0V170Z" fill="#4a3028"/>
}

view NestTree() {
  <g transform={nest.translation()}>
    <path
      d="M-44 46a28 28 0 0 1-18-48a36 36 0 0 1 44-42a36 36 0 0 1 62 18a36 36 0 0 1 2 72Z"
      fill="#79a877"
    />
    <path d="M-46-6a30 30 0 0 1 32-28a30 30 0 0 1 50 14q-30 34-82 14Z" fill="#98c08a"/>
    <path
      d="M0 92V44L-24 16M0 48L24 16"
      fill="none"
      stroke="#7a5a40"
      stroke-width="8"
      stroke-linecap="round"
    />
    <path d="M-36 0H36Q32 26 0 26T-36 0Z" fill="#8d6a44"/>
    <path d="M-41 2L22 12M-28 16L41 1M-20 22L30 14M-34-2L36 5" stroke="#5f452c" stroke-width="2"/>
  </g>
}

pub view LaneAndWall() {
  <path d="M0 458Q500 446 1000 458V504Q500 492 0 504Z" fill="#e6d5a8"/>
  for i in 0..34 {
    <ellipse cx={12 + i * 30} cy={464 + i * 11 % 28} rx={5 + i % 4} ry="2.5" fill="#d2be8e"/>
  }
  <rect y="528" width={width} height="70" fill="#bd8062"/>
  <pattern id="bricks" y="534" width="56" height="36" patternUnits="userSpaceOnUse">
    <path d="M0 1H56M0 19H56M14 1V19M42 19V36" stroke="#d9b296" stroke-width="2"/>
  </pattern>
  <rect y="528" width={width} height="70" fill="url(#bricks)"/>
  <rect y="522" width={width} height="12" fill="#d8cbb4"/>
  for i in 0..26 {
    <circle
      cx={850 + i * 37 % 140}
      cy={522 + i * 23 % 60}
      r={9 + i % 4}
      fill={if i % 3 == 0 { "#6ea368" } else { "#4f8556" }}
    />
  }
}

pub view Sill() {
  <path
    class="frame"
    fill-rule="evenodd"
    d="M0 0H{width}V{height}H0ZM18 590H982V70Q982 14 926 14H74Q18 14 18 70Z"
  />
  <path class="ledge" d="M18 584H982L1000 640H0Z"/>
  <path
    d="M60 600h150m560 26h170M120 628h90m610-30h110"
    stroke="#6b4a26"
    stroke-width="2"
    opacity=".12"
  />
  <rect y="640" width={width} height="20" fill="#6b4a26" opacity=".16"/>
}
