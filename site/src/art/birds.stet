// Drawings of the magpie and her young. Each faces left, with its feet at the origin.

pub view Standing() {
  <path class="legs" d="M-12-34L-8-16-14 0m-14 1h22M12-34L18-16 12 0m-13 2h22"/>
  <Body/>
  <path class="wing" d="M-14-96C16-98 56-74 88-52C48-42 2-50-14-74Z"/>
  <path class="sheen" d="M4-72Q36-58 72-54M24-76Q44-66 62-62"/>
  <path class="white" d="M-22-98C-4-106 20-94 36-80C14-74-16-78-22-98Z"/>
  <Head/>
}

// `children` is whatever she has in her beak.
pub view Flying(children: view()) {
  <g transform="rotate(-28 0 -70)">
    <Body/>
    <g transform="rotate(22 -34 -118)">
      <g transform="translate(-96 -104)">children()</g>
      <Head/>
    </g>
  </g>
  <g transform="translate(-4 -80)">
    <g class="flapping">
      <path
        class="black"
        d="M-28 4Q-46-64 6-128L14-108 30-118 32-96 50-100 46-78 62-76 50-54Q54-20 32 4Z"
      />
      <path class="white" d="M-22-56Q-14-90 4-112L10-96 24-104 25-86 40-88 37-70 48-68 38-48Z"/>
      <path class="wing" d="M-26 4Q-32-24-26-54Q10-62 46-46Q48-18 30 4Z"/>
    </g>
  </g>
}

pub view Youngster() {
  <path class="legs" d="M-8-20V0m-11 1h17M12-20V0m-8 1h17"/>
  <path class="green" d="M26-46L70-58Q78-48 70-42L30-26Z"/>
  <ellipse class="black" cy="-48" rx="38" ry="35"/>
  <path class="white" d="M-31-30Q-12-58 8-42T30-26Q0-2-31-30Z"/>
  <g class="quivering">
    <path class="wing" d="M0-64Q34-70 50-42Q14-30 0-50Z"/>
    <path class="white" d="M-4-64Q12-72 24-60Q6-52-4-64Z"/>
  </g>
  <path fill="#e9738a" d="M-28-104L-54-116-48-102-60-92-32-86Z"/>
  <path class="beak" d="M-24-108L-60-122-34-97ZM-34-95L-66-92-32-82Z"/>
  <circle class="black" cx="-14" cy="-90" r="24"/>
  <path class="black" d="M-16-112l2-12 4 10 7-9-1 13Z"/>
  <circle fill="#b9d6ee" cx="-19" cy="-96" r="7"/>
  <circle class="black" cx="-20" cy="-97" r="5"/>
  <circle class="white" cx="-22" cy="-99" r="1.8"/>
}

view Body() {
  <g class="tail">
    <path class="black" d="M40-66L190-84Q208-76 194-64L40-40Z"/>
    <path class="green" d="M58-62L186-79Q196-75 188-69L58-50Z"/>
    <path class="purple" d="M164-76L186-79Q196-75 188-69L167-66Z"/>
  </g>
  <path class="black" d="M-56-112C-68-78-50-34-6-29C22-26 50-36 66-56C40-86 8-98-10-126Z"/>
  <path
    class="white"
    d="M-44-54C-36-38-22-30-4-28C14-27 32-31 46-40C22-50 2-62-14-76C-26-74-40-66-44-54Z"
  />
}

view Head() {
  <g class="head">
    <path class="beak" d="M-54-131Q-78-130-92-118Q-74-112-54-111Z"/>
    <circle class="black" cx="-34" cy="-120" r="25"/>
    <circle class="white" cx="-43" cy="-125" r="5.5"/>
    <circle class="black" cx="-44" cy="-125" r="4"/>
    <circle class="white" cx="-45.5" cy="-126.5" r="1.3"/>
  </g>
}
