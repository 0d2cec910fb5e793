// The picture of the party.
import ../rules/seating { Seating }
import ./furniture { Cake, Tablecloth }
import ./layout { gift_radius, point_at }
import ./place { Place }
import ./present { Present }

pub view Board(seating: Seating) {
  <svg viewBox="-440 -440 880 880" role="group" aria-label="The party table">
    <Tablecloth/>
    <Cake/>
    for seat in 0..seating.seat_count() {
      <Place
        seating={seating}
        seat={seat}
        mood={if seating.is_happy(seat) { :happy } else { :hoping }}
        role="img"
      />
    }
    <g aria-hidden="true">
      for seat, gift in seating.gifts key gift.name {
        <Present
          gift={gift}
          at={point_at(F64(seat), seating.seat_count(), gift_radius)}
          is_asleep={seating.asleep[seat]}
        />
      }
    </g>
  </svg>
}
