// How the forecast shows a gift that would arrive: on a gift tag, so that it's unlike a wish.
import ../art/gift_art { Creature }
import ../art/parts { ink }
import ../rules/gifts { Gift }
import ../rules/seating { Seating }
import ./layout { arrival_point, outward_at }
import ./place { Tick }

pub view Arrival(after: Seating, seat: Size) {
  (gift, count) = (after.gifts[seat], after.seat_count())

  <g
    class="arrival"
    data-seat={seat}
    data-gift={gift.name}
    transform="translate({arrival_point(seat, count).text()})"
  >
    <Tag gift={gift} is_wished_for={after.is_happy(seat)} outward={outward_at(seat, count)}/>
  </g>
}

// The tag points inward, at its box.
view Tag(gift: Gift, is_wished_for: Bool, outward: F64) {
  <g transform="scale({outward} 1)" stroke={ink} stroke-width="2.6" stroke-linejoin="round">
    <path
      d="M-25 -26 H27 V26 H-25 L-41 0Z"
      fill={if is_wished_for { "#a5e2b4" } else { "#ebcb96" }}
    />
    <circle cx="-31" r="2.6" fill="white" stroke-width="1.6"/>
  </g>
  <g transform="translate(0 1) scale(0.52)"><Creature gift={gift}/></g>
  if is_wished_for {
    <g transform="translate({17.0 * outward} 16) scale(0.62)"><Tick/></g>
  }
}

// Says what the tags mean, beside a picture of one.
pub view TagKey() {
  <div class="tag-key">
    <svg viewBox="-44 -29 74 58" aria-hidden="true">
      <Tag gift={:robot} is_wished_for={false} outward={1.0}/>
    </svg>
    <small>
      "A tag beside a box shows the gift that would arrive there. A tick means that it’s wished for."
    </small>
  </div>
}
