// Shuffle, and the choice of par for it.
import icons { Icon }
import random
import ../rules/hosted { has_too_many_awake }
import ../rules/plan { Plan }
import ../rules/shuffle { ShufflePar, shuffled }
import ./planning { planning }

// Why a shuffle changed nothing. It's shown only while the plan and the par are still these.
data Excuse { plan: Plan, par: ShufflePar, words: Text }

pub view Shuffler(host: planning) {
  var par: ShufflePar = 2
  var excuse: Excuse? = none

  fn shuffle() {
    var rng = random.new(Random.bytes(8).load_le64(0))
    next = shuffled(host.plan, @par, edit rng)
    if next is some(plan) and plan != host.plan {
      @excuse = none
      host.change_to(plan)

      // On a phone, the table has been scrolled away to reach this button.
      Window.scroll_into_view("board")
      return
    }

    words = if next is none {
      "No arrangement would do for par {@par}."
    } else {
      "This is the only arrangement for par {@par}."
    }

    @excuse = Excuse { plan: host.plan, par: @par, words }
    Window.scroll_into_view("excuse")
  }

  <div>
    <div class="choices" role="group" aria-label="Shuffle for a par">
      <span>"Par"</span>
      for choice in 1..=4 {
        <button
          class="on-wall"
          aria-label="Choose par {choice}"
          aria-pressed={choice == @par}
          on.click={@par = choice}
        >
          "{choice}"
        </button>
      }
      <button class="on-wall" disabled={has_too_many_awake(host.plan.seating)} on.click={shuffle()}>
        <Icon name={icons.shuffle}/>"Shuffle"
      </button>
    </div>
    <div id="excuse" role="status">
      if @excuse is some(it) and it.plan == host.plan and it.par == @par { <p>{it.words}</p> }
    </div>
  </div>
}
