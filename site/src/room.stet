// One party's screen: the table, and the panel beside it.
import ./board/board { Board }
import ./game { game }
import ./panel/coach { Coach }
import ./panel/controls { Score, Tools }
import ./rules/invitation { Invitation }
import ./rules/party { Party }
import ./saved

pub view Room(invitation: Invitation, party: Party) {
  live play = game(party, on.win: saved.record_stars(invitation, value))

  <main>
    <header>
      <small>{invitation.caption()}</small>
      <h2>{party.title}</h2>
      <p>{party.tip}</p>
    </header>
    <div class="table"><Board play={@play}/></div>
    <div class="panel">
      <Score play={@play} par={party.par}/>
      <Tools play={@play}/>
      <Coach play={@play} invitation={invitation} par={party.par}/>
    </div>
  </main>
}
