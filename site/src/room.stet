// One party's screen: the table, and the panel beside it.
import ./board/board { Board }
import ./game { game }
import ./panel/coach { Coach }
import ./panel/controls { Score, Tools }
import ./rules/party { Party }

pub view Room(party: Party) {
  live play = game(party)

  <main>
    <header>
      <h2>{party.title}</h2>
      <p>{party.tip}</p>
    </header>
    <div class="table"><Board play={@play}/></div>
    <div class="panel">
      <Score play={@play} par={party.par}/>
      <Tools play={@play}/>
      <Coach play={@play}/>
    </div>
  </main>
}
