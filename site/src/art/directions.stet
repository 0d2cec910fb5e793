// Each way round the table has a color, which the picture and the words about it share.
import icons { Icon }
import ../rules/ring { Direction }

pub table color_of_direction(direction: Direction) -> Literal {
  :clockwise        => "#d9480f"
  :counterclockwise => "#1767d2"
}

pub view DirectionLabel(direction: Direction) {
  <strong class="direction" style.color={color_of_direction(direction)}>
    <Icon name={if direction == :clockwise { icons.rotate_cw } else { icons.rotate_ccw }}/>
    {direction.label}
  </strong>
}

// A round badge with a turning arrow, for use in an SVG.
pub view DirectionBadge(direction: Direction) {
  <g
    class="badge-{direction.name}"
    transform="scale({if direction == :clockwise { 1 } else { -1 }} 1)"
    stroke="white"
    stroke-width="4"
    stroke-linecap="round"
    stroke-linejoin="round"
  >
    <circle r="22" fill={color_of_direction(direction)}/>
    <path d="M10 5 A11 11 0 1 1 10 -5 M11 -13 V-4 H2" fill="none"/>
  </g>
}
