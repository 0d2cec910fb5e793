// One place at the table: its mat, its guest and what they're wishing for.
import ../art/directions { WayBadge }
import ../art/gift_art { Creature, color_of }
import ../art/guest_art { Mood, Portrait }
import ../art/parts { ink }
import ../guests { guest_at, name_at }
import ../rules/gifts { Gift }
import ../rules/ring { Direction }
import ../rules/seating { Seating }
import ./layout { Point, gift_radius, guest_radius, point_at, wish_point }

fn description(seating: Seating, seat: Size) -> Text {
  (gift, wish) = (seating.gifts[seat], seating.wishes[seat])
  name = name_at(seat)
  if seating.asleep[seat] {
    return "{name} is happy with the {gift.label}, which is asleep"
  }

  held = "the {gift.label}, which runs {gift.seats}"
  if gift == wish {
    "{name} is happy with {held}"
  } else {
    "{name} has {held}, and wants the {wish.label}"
  }
}

pub view Place(seating: Seating, seat: Size, mood: Mood, direction: Direction?, on.pick, ...g) {
  count = seating.seat_count()
  wish = seating.wishes[seat]
  mat = point_at(F64(seat), count, gift_radius)
  chair = point_at(F64(seat), count, guest_radius)
  bubble = wish_point(seat, count)

  <g
    class="place {mood.name}"
    id="seat-{seat}"
    role="button"
    tabindex="0"
    aria-label={description(seating, seat)}
    aria-pressed={direction is not none}
    aria-disabled={seating.asleep[seat] or seating.is_solved()}
    on.click={on.pick()}
    on.keydown.enter.prevent={if not event.repeat { on.pick() }}
    on.keydown.space.prevent={if not event.repeat { on.pick() }}
    ...
  >
    // This joins the guest to the mat, so that a click between the two still counts.
    <path class="reach" d="M{mat.text()} L{chair.text()}"/>
    <circle
      class="mat"
      transform="translate({mat.text()})"
      r="59"
      fill={color_of(wish)}
      stroke={color_of(wish)}
    />
    <circle class="chair" transform="translate({chair.text()})" r="63"/>
    <circle
      class="thought"
      transform="translate({bubble.toward(chair, 0.5).text()})"
      r="7"
      stroke={color_of(wish)}
    />
    <g transform="translate({chair.text()})">
      <g class="portrait"><Portrait guest={guest_at(seat)} mood={mood}/></g>
      <rect
        class="name"
        x="-43"
        y="42"
        width="86"
        height="31"
        rx="15.5"
        fill="#fff8ea"
        stroke={ink}
        stroke-width="2.6"
      />
      <text y="66" text-anchor="middle" font-size="24" font-weight="700" fill={ink}>
        {name_at(seat)}
      </text>
    </g>
    <Wish
      gift={wish}
      at={bubble}
      is_below_guest={bubble.y > chair.y + 30.0}
      is_granted={mood == :happy}
    />
    if direction is some(way) {
      // The badge goes on the side that the wish leaves free.
      badge = Point {
        x: chair.x + if bubble.x > chair.x { -52.0 } else { 52.0 },
        y: chair.y - 22.0,
      }
      <g transform="translate({badge.text()})"><WayBadge direction={way}/></g>
    }
  </g>
}

view Wish(gift: Gift, at: Point, is_below_guest: Bool, is_granted: Bool) {
  <g class="wish" data-gift={gift.name} transform="translate({at.text()})">
    <circle r="42" fill="white" stroke={color_of(gift)} stroke-width="5"/>
    <g transform="translate(0 4) scale(0.7)"><Creature gift={gift}/></g>
    if is_granted {
      <g transform="translate(29 {if is_below_guest { 29 } else { -29 }})"><Tick/></g>
    }
  </g>
}

pub view Tick() {
  <g class="tick" stroke="white" stroke-linecap="round" stroke-linejoin="round">
    <circle r="16" fill="#1f9d55" stroke-width="3"/>
    <path d="M-7 1 l5 5 l9 -11" fill="none" stroke-width="4.5"/>
  </g>
}
