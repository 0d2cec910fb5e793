// Says in words what an exchange would do.
import ../art/directions { DirectionLabel }
import ../art/gift_art { GiftIcon }
import ../guests { name_at }
import ../rules/run { Run }
import ../rules/seating { Exchange }

pub view Story(exchange: Exchange) {
  (pair, after) = (exchange.pair, exchange.after)

  <h3>"{name_at(pair.clockwise)} and {name_at(pair.counterclockwise)} exchange boxes"</h3>
  <Runs exchange={exchange}/>
  <p class="outcome" class.perfect={after.is_solved()}>
    if after.is_solved() {
      "That would make everyone happy!"
    } else {
      "That would leave {after.happy_count()} of {after.seat_count()} guests happy."
    }
  </p>
}

pub view Runs(exchange: Exchange) {
  <ol>
    <Leg run={exchange.first} opening="First"/>
    <Leg run={exchange.second} opening="Then"/>
  </ol>
}

view Leg(run: Run, opening: Str) {
  <li>
    <GiftIcon gift={run.gift} class="runner"/>
    <span>
      "{opening} the {run.gift.label} runs {run.gift.seats.with_noun("seat", "seats")} "
      <DirectionLabel direction={run.direction}/>
      ", from {name_at(run.start())} to {name_at(run.finish())}."
    </span>
  </li>
}
