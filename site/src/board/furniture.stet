// The parts of the picture that never change.
import ../art/parts { ink }
import ./layout { point_at, table_radius }

const scallop_count = 40

fn scalloped_edge() -> Text {
  var path = "M{point_at(0.0, scallop_count, table_radius).text()}"
  for scallop in 1..=scallop_count {
    path.add(" A26 26 0 0 1 {point_at(F64(scallop), scallop_count, table_radius).text()}")
  }

  path
}

pub view Tablecloth() {
  <g aria-hidden="true">
    <circle r="436" fill="white" opacity="0.1"/>
    <circle
      r="422"
      fill="none"
      stroke="white"
      stroke-width="5"
      stroke-dasharray="0.1 18.8"
      stroke-linecap="round"
      opacity="0.3"
    />
    <circle cy="14" r={table_radius + 14.0} fill="black" opacity="0.22"/>
    <path
      d={scalloped_edge()}
      fill="var(--trim)"
      stroke={ink}
      stroke-width="3"
      stroke-linejoin="round"
    />
    <circle r={table_radius - 4.0} fill="#fff8ea"/>
  </g>
}

pub view Cake() {
  <g aria-hidden="true" stroke={ink} stroke-width="2.6" stroke-linejoin="round">
    <ellipse cy="34" rx="66" ry="22" fill="white"/>
    <path d="M-48 -8 V28 A48 16 0 0 0 48 28 V-8Z" fill="#f3c78b"/>
    <path d="M-47 17 A48 16 0 0 0 47 17" fill="none" stroke="#e0567f" stroke-width="5"/>
    <path
      d="M-48 -8 A48 17 0 0 1 48 -8 V4 q-6 14 -14 5 q-8 18 -18 6 q-8 14 -16 1 q-10 14 -18 -1 q-10 10 -16 -6 q-10 8 -14 -5Z"
      fill="var(--trim)"
    />
    for (x, y) in [(-24, -8), (0, -2), (24, -8)] key x {
      <g transform="translate({x} {y})">
        <rect x="-3.5" y="-26" width="7" height="26" rx="2" fill="white"/>
        <path
          class="flame"
          d="M0 -29 C-9 -31 -5 -40 0 -47 C5 -40 9 -31 0 -29Z"
          fill="#ffc233"
          stroke="#f07d1e"
          stroke-width="1.5"
        />
      </g>
    }
  </g>
}

// A bunch of balloons in each of the top corners, which the round table leaves empty.
pub view Balloons() {
  for side in [-1, 1] {
    <g aria-hidden="true" transform="scale({side} 1) translate(398 -316) scale(0.7)">
      <g class="balloons" style.animation-delay="{side - 1}s">
        <Balloon tilt={-24} length={96} color="#ffcf4a"/>
        <Balloon tilt={9} length={106} color="var(--trim)"/>
        <Balloon tilt={-1} length={48} color="#6ec6f0"/>
      </g>
    </g>
  }
}

view Balloon(tilt: Int, length: Int, color: Literal) {
  <g transform="rotate({tilt}) translate(0 {-length})">
    <path
      d="M0 0 q8 {length / 2} 0 {length}"
      fill="none"
      stroke="white"
      stroke-width="1.5"
      opacity="0.6"
    />
    <path d="M0 -4 C-42 -22 -26 -66 0 -66 C26 -66 42 -22 0 -4 l5 7 h-10Z" fill={color}/>
    <path
      d="M-15 -44 q2 -9 9 -12"
      fill="none"
      stroke="white"
      stroke-width="4"
      stroke-linecap="round"
      opacity="0.7"
    />
  </g>
}
