// One place at the table: its mat, its guest and what they're wishing for.
import ../art/gift_art { Creature, color_of }
import ../art/guest_art { Mood, Portrait }
import ../art/parts { ink }
import ../guests { guest_at, name_at }
import ../rules/gifts { Gift }
import ../rules/seating { Seating }
import ./layout { Point, gift_radius, guest_radius, point_at, wish_point }

fn description(seating: Seating, seat: Size) -> Text {
  (gift, wish) = (seating.gifts[seat], seating.wishes[seat])
  name = name_at(seat)
  if seating.asleep[seat] {
    return "{name} is happy with the {gift.label}, which is asleep"
  }

  held = "the {gift.label}, which runs {gift.seats}"
  if gift == wish {
    "{name} is happy with {held}"
  } else {
    "{name} has {held}, and wants the {wish.label}"
  }
}

pub view Place(seating: Seating, seat: Size, mood: Mood, ...g) {
  count = seating.seat_count()
  wish = seating.wishes[seat]
  mat = point_at(F64(seat), count, gift_radius)
  chair = point_at(F64(seat), count, guest_radius)

  <g class="place {mood.name}" id="seat-{seat}" aria-label={description(seating, seat)} ...>
    <circle class="mat" cx={mat.x} cy={mat.y} r="59" fill={color_of(wish)} stroke={color_of(wish)}/>
    <g transform="translate({chair.text()})">
      <circle class="chair" r="63"/>
      <g class="portrait"><Portrait guest={guest_at(seat)} mood={mood}/></g>
      <rect
        x="-43"
        y="42"
        width="86"
        height="31"
        rx="15.5"
        fill="#fff8ea"
        stroke={ink}
        stroke-width="2.6"
      />
      <text y="66" text-anchor="middle" font-size="24" font-weight="700" fill={ink}>
        {name_at(seat)}
      </text>
    </g>
    <Wish gift={wish} at={wish_point(seat, count)} from={chair} is_granted={mood == :happy}/>
  </g>
}

// A thought bubble, whose trail leads back to the guest.
view Wish(gift: Gift, at: Point, from: Point, is_granted: Bool) {
  <g fill="white" stroke={color_of(gift)} stroke-width="5">
    <circle transform="translate({at.toward(from, 0.52).text()})" r="7" stroke-width="3"/>
    <g class="wish" data-gift={gift.name} transform="translate({at.text()})">
      <circle r="42"/>
      <g transform="translate(0 4) scale(0.7)"><Creature gift={gift}/></g>
      if is_granted { <g transform="translate(29 -29)"><Tick/></g> }
    </g>
  </g>
}

pub view Tick() {
  <g class="tick" stroke="white" stroke-linecap="round" stroke-linejoin="round">
    <circle r="16" fill="#1f9d55" stroke-width="3"/>
    <path d="M-7 1 l5 5 l9 -11" fill="none" stroke-width="4.5"/>
  </g>
}
