// One place at the table: its mat, its guest and what they're wishing for.
import ../art/directions { DirectionBadge }
import ../art/gift_art { Creature, color_of }
import ../art/guest_art { Mood, Portrait }
import ../art/parts { ink }
import ../guests { guest_at, name_at }
import ../rules/ring { Direction }
import ../rules/seating { Seating }
import ./layout { Point, gift_radius, guest_radius, outward_at, point_at, spot_for }

fn description(seating: Seating, seat: Size) -> Text {
  (gift, wish) = (seating.gifts[seat], seating.wishes[seat])
  name = name_at(seat)
  if seating.asleep[seat] {
    return "{name} is happy with the {gift.label}, which is asleep"
  }

  held = "the {gift.label}, which runs {gift.seats}"
  if gift == wish {
    "{name} is happy with {held}"
  } else {
    "{name} has {held}, and wants the {wish.label}"
  }
}

pub view Place(
  seating: Seating,
  seat: Size,
  mood: Mood,
  is_picked: Bool,
  can_be_picked: Bool = true,
  direction: Direction? = none,
  on.pick,
  ...g,
) {
  count = seating.seat_count()
  wish = seating.wishes[seat]
  mat = point_at(F64(seat), count, gift_radius)
  chair = point_at(F64(seat), count, guest_radius)
  (spot, outward) = (spot_for(chair), outward_at(seat, count))

  <g
    class="place {mood.name}"
    id="seat-{seat}"
    role="button"
    tabindex="0"
    aria-label={description(seating, seat)}
    aria-pressed={is_picked}
    aria-disabled={not can_be_picked}
    on.click={on.pick()}
    on.keydown.enter.prevent={if not event.repeat { on.pick() }}
    on.keydown.space.prevent={if not event.repeat { on.pick() }}
    ...
  >
    // This joins the guest to the mat, so that a click between the two still counts.
    <path class="reach" d="M{mat.text()} L{chair.text()}"/>
    <circle
      class="mat"
      transform="translate({mat.text()})"
      r="59"
      fill={color_of(wish)}
      stroke={color_of(wish)}
    />
    <circle class="chair" transform="translate({chair.text()})" r="63"/>
    <g transform="translate({chair.text()})">
      <g class="portrait"><Portrait guest={guest_at(seat)} mood={mood}/></g>
      <rect
        class="name"
        x="-43"
        y="42"
        width="86"
        height="31"
        rx="15.5"
        fill="#fff8ea"
        stroke={ink}
        stroke-width="2.6"
      />
      <text y="66" text-anchor="middle" font-size="24" font-weight="700" fill={ink}>
        {name_at(seat)}
      </text>
    </g>
    for (offset, radius) in [(spot.small_dot, 4.5), (spot.big_dot, 7.0)] key offset {
      <circle
        class="thought"
        transform={shift(chair, offset, outward)}
        r={radius}
        stroke={color_of(wish)}
      />
    }
    <g class="wish" data-gift={wish.name} transform={shift(chair, spot.wish, outward)}>
      <circle r="42" fill="white" stroke={color_of(wish)} stroke-width="5"/>
      <g transform="translate(0 4) scale(0.7)"><Creature gift={wish}/></g>
      if mood == :happy { <g transform="translate({27.0 * outward} -30)"><Tick/></g> }
    </g>
    if direction is some(runs) {
      <g transform={shift(chair, spot.badge, outward)}><DirectionBadge direction={runs}/></g>
    }
  </g>
}

fn shift(from: Point, offset: (Int, Int), outward: F64) -> Text {
  "translate({Point { x: from.x + outward * F64(offset.0), y: from.y + F64(offset.1) }.text()})"
}

pub view Tick() {
  <g class="tick" stroke="white" stroke-linecap="round" stroke-linejoin="round">
    <circle r="16" fill="#1f9d55" stroke-width="3"/>
    <path d="M-7 1 l5 5 l9 -11" fill="none" stroke-width="4.5"/>
  </g>
}
