// The neighbors' faces.
import ../rules/lane { Neighbor }

// The colors of the backdrop, the clothes and the skin.
table colors(neighbor: Neighbor) -> (Literal, Literal, Literal) {
  :okafor => ("#f2c4a8", "#3f7f7a", "#8a573a")
  :luis   => ("#f6e3ae", "#d1604d", "#cf9466")
  :bell   => ("#b4cfcf", "#6b7a45", "#f2c7ac")
}

pub view Portrait(neighbor: Neighbor, is_worried: Bool) {
  (backdrop, clothes, skin) = colors(neighbor)

  <svg class="thumbnail" viewBox="0 0 48 48" aria-hidden="true" style.border-radius="50%">
    <rect width="48" height="48" fill={backdrop}/>
    <ellipse cx="24" cy="50" rx="18" ry="12" fill={clothes}/>
    <ellipse cx="24" cy="26" rx="12" ry="14" fill={skin}/>
    <Hair neighbor={neighbor}/>
    <g fill="none" stroke="#2b1d18" stroke-width="1.4" stroke-linecap="round">
      <path d="M19 26v.5M29 26v.5" stroke-width="2.6"/>
      <path
        d={if is_worried { "M21 36q3-3 6 0M16 23l5-2M32 23l-5-2" } else { "M20 33.5q4 4 8 0" }}
      />
    </g>
  </svg>
}

view Hair(neighbor: Neighbor) {
  match neighbor {
    :okafor => {
      <path d="M11 24Q6 5 24 4T37 24Q32 16 24 17T11 24Z" fill="#e5a52a"/>
      <path d="M12 16Q22 8 34 9M20 16Q28 11 37 15" fill="none" stroke="#b8501e" stroke-width="1.6"/>
    }
    :luis => <path
      d="M11 25Q8 8 25 9T37 25Q34 17 28 16Q18 20 14 18ZM18 32q6-5 12 0Z"
      fill="#33241f"
    />
    :bell => {
      <path d="M11 18v11l3-2v-9M37 18v11l-3-2v-9" fill="#f4f1ea"/>
      <path d="M8 19Q10 8 25 8T39 19Z" fill="#7a6450"/>
      <path d="M19 22a4 4 0 1 0 .01 0M29 22a4 4 0 1 0 .01 0M23 26h2" fill="none" stroke="#5a4a3c"/>
    }
  }
}
