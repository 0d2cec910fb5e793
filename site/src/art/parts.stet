// Pieces that several of the gifts' pictures share.

pub const ink = "#35244a"

pub view Eye(x: F64, y: F64, is_asleep: Bool) {
  if is_asleep {
    <path d="M{x - 4.0} {y} q4 4.5 8 0" fill="none"/>
  } else {
    <circle cx={x} cy={y} r="3.4" fill={ink} stroke="none"/>
    <circle cx={x + 1.1} cy={y - 1.2} r="1.1" fill="white" stroke="none"/>
  }
}

pub view Blush(x: F64, y: F64) {
  <ellipse cx={x} cy={y} rx="4" ry="2.8" fill="#ff7d9c" opacity="0.6" stroke="none"/>
}

// The key's stem starts at (x, y), and points up before it's tilted.
pub view WindUpKey(x: F64, y: F64, tilt: F64) {
  <g transform="translate({x} {y}) rotate({tilt})">
    <g class="key" fill="#ffcf4a">
      <path d="M-2.5 2 V-13 H2.5 V2"/>
      <path d="M0 -13 C-6 -6 -14 -9 -14 -16 C-14 -24 -4 -25 0 -18 C4 -25 14 -24 14 -16 C14 -9 6 -6 0 -13Z"/>
      <circle cx="-7.5" cy="-16" r="2" fill={ink} stroke="none"/>
      <circle cx="7.5" cy="-16" r="2" fill={ink} stroke="none"/>
    </g>
  </g>
}

pub view Wheel(x: F64, y: F64, radius: F64) {
  <circle cx={x} cy={y} r={radius} fill="#54426b"/>
  <circle cx={x} cy={y} r={radius * 0.4} fill="#ffe9a8" stroke="none"/>
}
