// A wind chime: a bar on a bracket, with three strings to hang things on.
import ./layout { Point }

const strings = 3
const spacing = 19

// Where a chime's trinkets hang, measured from the middle of its bar. They fill it row by row.
pub fn hook(position: Size) -> Point {
  Point { x: (position % strings - 1) * spacing, y: 18 + position / strings * spacing }
}

// The bracket reaches to the house, which is `reach` to the right.
pub view Frame(count: Size, reach: Int) {
  <g fill="none" stroke-linecap="round" stroke-linejoin="round">
    <path d="M{reach} -12H0" stroke="#6a4c3c" stroke-width="3"/>
    <g stroke="#fff7e8" stroke-width="1.2">
      <path d="M{-spacing} 0L0-12 {spacing} 0"/>
      for string in 0..strings {
        <path d="M{hook(string).x} 0V{hook(max(count - 1, 0)).y}"/>
      }
    </g>
    <path d="M{-spacing - 5} 0H{spacing + 5}" stroke="#b98a5c" stroke-width="4"/>
  </g>
}
