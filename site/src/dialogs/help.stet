// The rules of the game, in full.
import widgets/shortcuts
import ../art/directions { Way }
import ../art/gift_art { GiftIcon }
import ../board/arrival { TagKey }
import ../keys { listed_commands }
import ../rules/gifts { Gift }
import ./frame { Frame }

pub view Help(on.close) {
  <Frame title="How to play" on.close={on.close()}>
    <p>
      "Leave every guest with the gift in their thought bubble, in as few exchanges as you can."
    </p>
    <Rules/>
    <h3>"The forecast"</h3>
    <p>
      "Once two guests are picked, the table shows each runner’s route, and counts off its seats."
    </p>
    <div class="key"><TagKey/></div>
    <h3>"From slowest to fastest"</h3>
    <ul class="line-up">
      for gift in Gift.all {
        <li>
          <GiftIcon gift={gift} class="icon"/><b>"{gift.seats}"</b><small>{gift.label}</small>
        </li>
      }
    </ul>
    <h3>"Stars"</h3>
    <p>
      "Par is the fewest exchanges that will do. Match it without a hint for three stars, come within two of it for two, and finish at all for one. Undo is free."
    </p>
    <p>
      "A hint that finds a solution costs the third star. That stays with the game through Undo, Restart, reloads and choosing it from Parties. It ends only when you win the party and start it again, by Restart or by opening it again."
    </p>
    <details>
      <summary>"Keys"</summary>
      <p>"Type a guest’s initial to pick them."</p>
      <shortcuts.Sheet commands={listed_commands}/>
    </details>
  </Frame>
}

view Rules() {
  <ol class="rules">
    <li><b>"Pick two guests."</b> " They exchange boxes, and both gifts escape."</li>
    <li>
      <b>"They run opposite ways."</b>
      " The first guest’s gift goes " <Way direction={:clockwise}/>
      " and the second’s " <Way direction={:counterclockwise}/>
      ", each for the number of seats on its box."
    </li>
    <li>
      <b>"The faster settles first,"</b>
      " and then the other runs from wherever it’s been left. The bigger number is faster, and on a tie the wind-up toy is."
    </li>
    <li><b>"Each gift that’s passed shuffles one place back,"</b> " to make room."</li>
    <li>
      <b>"Sleeping gifts never move,"</b>
      " and their seats aren’t counted. At bedtime, a gift that ends an exchange with its own guest falls asleep."
    </li>
  </ol>
}
