// The game's name, and the buttons that don't depend on the party.
import icons { Icon }
import ./sound

pub view TopBar(on.parties, on.help) {
  <header>
    <h1>"The Gifts Got Loose"</h1>
    <button class="on-wall" aria-label="Parties" on.click={on.parties()}>
      <Icon name={icons.party_popper}/><span class="wide-only">"Parties"</span>
    </button>
    <button class="on-wall" aria-label="How to play" on.click={on.help()}>
      <Icon name={icons.circle_question_mark}/><span class="wide-only">"How to play"</span>
    </button>
    <button
      class="on-wall"
      aria-label={if sound.is_muted { "Turn sound on" } else { "Turn sound off" }}
      on.click={sound.toggle_muted()}
    >
      <Icon name={if sound.is_muted { icons.volume_x } else { icons.volume_2 }}/>
    </button>
  </header>
}
