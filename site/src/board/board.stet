// The picture of the party, in which the player picks guests.
import ../game { game }
import ./forecast { Forecast }
import ./furniture { Cake, Tablecloth }
import ./layout { gift_radius, point_at }
import ./place { Place }
import ./present { Present }

pub view Board(play: game) {
  seating = play.seating

  <div class="board">
    <svg viewBox="-440 -440 880 880" role="group" aria-label="The party table">
      <Tablecloth/>
      if play.forecast is none { <Cake/> }
      for seat in 0..seating.seat_count() {
        <Place
          seating={seating}
          seat={seat}
          mood={if seating.is_happy(seat) { :happy } else { :hoping }}
          direction={play.choice.direction_of(seat)}
          on.pick={play.pick(seat)}
          on.pointerenter={if not event.touch { play.consider(seat) }}
          on.pointerleave={play.consider(none)}
          on.focus={play.consider(seat)}
          on.blur={play.consider(none)}
        />
      }
      <g aria-hidden="true">
        for seat, gift in seating.gifts key gift.name {
          <Present
            gift={gift}
            at={point_at(F64(seat), seating.seat_count(), gift_radius)}
            is_asleep={seating.asleep[seat]}
          />
        }
      </g>
      if play.forecast is some(exchange) { <Forecast before={seating} exchange={exchange}/> }
    </svg>
    if play.choice is :two(_) {
      <button class="plain go" on.click={play.exchange()}>"Go!"</button>
    }
  </div>
}
