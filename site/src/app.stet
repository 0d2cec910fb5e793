import ./room { Room }
import ./rules/campaign { parties }

view Page() {
  <div class="room light">
    <header class="top-bar"><h1>"The Gifts Got Loose"</h1></header>
    <Room party={parties[0]}/>
  </div>
}
