// Tells the player what to do next.
import ../art/directions { DirectionLabel }
import ../board/arrival { TagKey }
import ../game { game }
import ../guests { name_at }
import ../rules/invitation { Invitation }
import ../rules/seating { Seating }
import ./hint_note { HintNote }
import ./story { Runs, Story }
import ./victory { Onward, Victory }

pub view Coach(play: game, invitation: Invitation, par: Int) {
  <section class="coach" tabindex="-1">
    <div role="status">
      if play.scene is some(scene) {
        <h3>"They’re loose!"</h3>
        <Runs exchange={scene.exchange}/>
      } else if play.is_won {
        <Victory stars={play.stars} exchange_count={play.exchange_count} par={par}/>
      } else {
        if play.disturbed is some(seat) { <Shush seating={play.seating} seat={seat}/> }
        <HintNote play={play}/>
        <NextStep play={play}/>
      }
    </div>
    // This is outside the status, so that a screen reader doesn't say it with every forecast.
    if play.forecast is not none { <TagKey/> }
    if play.scene is not none {
      <button class="skip" on.click={play.calm_down()}>"Skip"</button>
    } else if play.is_won {
      <Onward invitation={invitation}/>
    } else if play.choice is :two(_) {
      <div class="row">
        // On a phone, the table may have been scrolled away to reach this button.
        <button
          class="primary"
          on.click={
            play.exchange()
            Window.scroll_into_view("board")
          }
        >
          "Let them loose"
        </button>
        <button on.click={play.reverse_choice()}>"Reverse"</button>
      </div>
    }
  </section>
}

view Shush(seating: Seating, seat: Size) {
  <div class="shush">
    <h3>"Shh!"</h3>
    <p>
      "{name_at(seat)}’s {seating.gifts[seat].label} is asleep, and sleeping gifts never move. Pick someone else."
    </p>
  </div>
}

view NextStep(play: game) {
  if play.forecast is some(exchange) {
    <Story exchange={exchange}/>
  } else if play.choice is :one(seat) {
    <h3>"Who will {name_at(seat)} exchange with?"</h3>
    <p>"That guest’s gift will run " <DirectionLabel direction={:counterclockwise}/> "."</p>
  } else {
    <h3>"Pick two guests to exchange boxes"</h3>
    <p>
      "Both gifts will bolt, each for the number of seats on its box. The first guest’s runs "
      <DirectionLabel direction={:clockwise}/>
      " and the second’s "
      <DirectionLabel direction={:counterclockwise}/>
      ". Every gift that they pass shuffles one place back."
    </p>
  }
}
