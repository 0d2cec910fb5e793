// The hint for the seating on show, or the news that there isn't one.
import icons { Icon }
import ../game { game }
import ../guests { name_at }

pub view HintNote(play: game) {
  match play.round.hint {
    :unasked => {}
    :none_found => {
      <Note>"No solution was found from this seating. Undo an exchange, or restart."</Note>
    }
    :solution(exchanges) => {
      (first, second) = (name_at(exchanges[0].clockwise), name_at(exchanges[0].counterclockwise))
      <Note>
        "From here it can be done in {exchanges.size.with_noun("exchange", "exchanges")}. "
        // Picking a guest again takes the pick back, so this never asks for one that's been made.
        if play.choice == :two(exchanges[0]) {
          "{first} is picked first, and then {second}."
        } else {
          is_picked = play.choice.direction_of(exchanges[0].clockwise) == :clockwise
          if is_picked { "{first} is picked first. " } else { "{first} has to be picked first. " }
          <button class="link" on.click={play.ask_for_hint()}>"And then who?"</button>
        }
      </Note>
    }
  }
}

view Note(children: view()) {
  <div class="hint" id="hint"><Icon name={icons.lightbulb}/><p>children()</p></div>
}
