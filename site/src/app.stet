import ./board/board { Board }
import ./rules/campaign { parties }

view Page() {
  <main class="room light">
    <h1>"The Gifts Got Loose"</h1>
    <Board seating={parties[0].start()}/>
  </main>
}
