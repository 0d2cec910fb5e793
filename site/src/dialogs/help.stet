// The rules of the game, in full.
import widgets/shortcuts
import ../art/directions { DirectionLabel }
import ../art/gift_art { GiftIcon }
import ../board/arrival { TagKey }
import ../keys { listed_commands }
import ../rules/gifts { Gift }
import ./frame { Frame }

pub view Help(on.close) {
  <Frame title="How to play" on.close={on.close()}>
    <p>
      "Leave every guest with the gift in their thought bubble, in as few exchanges as you can."
    </p>
    <Rules/>
    <h3>"The forecast"</h3>
    <p>
      "Once two guests are picked, the table shows each runner’s route, and counts off its seats."
    </p>
    <div class="key"><TagKey/></div>
    <h3>"From slowest to fastest"</h3>
    <ul class="line-up">
      for gift in Gift.all {
        <li>
          <GiftIcon gift={gift} class="icon"/><b>"{gift.seats}"</b><small>{gift.label}</small>
        </li>
      }
    </ul>
    <h3>"Stars"</h3>
    <p>
      "Par is the fewest exchanges that will do. Match it without a hint for three stars, come within two of it for two, and finish at all for one. Undo is free."
    </p>
    <p>
      "A hint that finds a solution costs the third star. That stays with the game through Undo, Restart, reloads, choosing it from Parties and sharing it. It ends only when you win the party and start it again, by Restart or by opening it again."
    </p>
    <h3>"Asking a friend"</h3>
    <p>
      "Stuck? Once you’ve made an exchange, "
      <b>"Share my game"</b>
      " copies an address that opens your game just as it stands, for a friend to finish. Your exchanges count as theirs, and they can undo them. If a hint has cost your game its third star, it costs them that star too."
    </p>
    <p>
      "An exchange, Undo or Restart in a friend’s game replaces any game of your own at that party. Until then, "
      <b>"Open my game"</b>
      " takes you back to yours. A look costs your own game nothing. A hint leaves its exchanges alone, but one that finds a solution costs both games the third star."
    </p>
    <Hosting/>
    <details>
      <summary>"Keys"</summary>
      <p>
        "Type a guest’s initial to pick them. That works in the planner too, and so do Undo and Escape."
      </p>
      <shortcuts.Sheet commands={listed_commands}/>
    </details>
  </Frame>
}

view Hosting() {
  <h3>"Hosting"</h3>
  <p>
    <b>"Host a party"</b>
    ", in Parties, opens a planner with a copy of the party that you’re at. Pick a guest to change their wish, or at nap time to put a gift that’s home to sleep. Pick two to swap their boxes, with no running. There can be four to nine guests, with up to seven gifts awake."
  </p>
  <p>
    "The planner shows the par after each change, and "
    <b>"Shuffle"</b>
    " rearranges the awake gifts for a par that you choose. "
    <b>"Play it"</b>
    " opens your party, and "
    <b>"Share"</b>
    " copies its address for a friend. It stays under Your parties until you remove it, and its stars don’t count toward your total."
  </p>
}

view Rules() {
  <ol class="rules">
    <li><b>"Pick two guests."</b> " They exchange boxes, and both gifts escape."</li>
    <li>
      <b>"They run opposite ways."</b>
      " The first guest’s gift goes " <DirectionLabel direction={:clockwise}/>
      " and the second’s " <DirectionLabel direction={:counterclockwise}/>
      ", each for the number of seats on its box."
    </li>
    <li>
      <b>"The faster settles first,"</b>
      " and then the other runs from wherever it’s been left. The bigger number is faster, and on a tie the wind-up toy is."
    </li>
    <li><b>"Each gift that’s passed shuffles one place back,"</b> " to make room."</li>
    <li>
      <b>"Sleeping gifts never move,"</b>
      " and their seats aren’t counted. At bedtime, a gift that ends an exchange with its own guest falls asleep."
    </li>
  </ol>
}
