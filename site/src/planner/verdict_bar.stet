// The plan's par, or why it has none. This stays on the screen, wherever the change was made.
import icons { Icon }
import ../rules/hosted { Verdict }
import ./planning { planning }

fn words_for(verdict: Verdict) -> Text {
  match verdict {
    :playable(hosted) => "Par {hosted.par}"
    :already_happy => "Everyone’s happy already"
    :too_many_awake => "More than seven gifts are awake"
    :unsolvable => "This party can’t be solved"
  }
}

pub view VerdictBar(host: planning) {
  has_par = host.verdict is :playable(_)

  <div class="verdict-bar">
    <p id="verdict" role="status" class.par={has_par}>{words_for(host.verdict)}</p>
    <button class="on-wall" disabled={not host.can_undo} on.click={host.undo()}>
      <Icon name={icons.undo_2}/>"Undo"
    </button>
    <button class="primary" disabled={not has_par} on.click={host.play()}>
      <Icon name={icons.play}/>"Play it"
    </button>
  </div>
}
