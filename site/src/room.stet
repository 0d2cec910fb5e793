// One party's screen: its game, and the notices, table and panel that show it.
import router
import ./address { address_of }
import ./bad_address
import ./best_stars
import ./board/board { Board }
import ./game { game }
import ./keys { TableKey, commands_for }
import ./notice { BadAddress, Welcome }
import ./panel/coach { Coach }
import ./panel/controls { Score, Tools }
import ./planner/planning { start_planning }
import ./rules/invitation { Invitation }
import ./rules/plan { Plan }
import ./rules/title { title_or }
import ./share { Share, ShareGame }
import ./shown_game { shown_game }
import ./stage { Heading, Stage }
import ./your_parties

// `shared` is the code of the exchanges in a shared game's address.
pub view Room(invitation: Invitation, title: Str, shared: Text?) {
  live party = invitation.party()
  live own_address = address_of(invitation.code(), title: title)
  live shown = shown_game(
    invitation,
    @party.start(),
    shared,
    on.open: @play.calm_down(),
    // Otherwise a reload would bring the friend's exchanges back.
    on.leave_shared: router.replace(@own_address),
  )
  live play = game(
    @shown,
    @party.par,
    on.play: your_parties.move_to_top(invitation, title),
    on.exchange: note_exchange(),
    on.win: best_stars.record(invitation, title, value),
  )
  live commands = commands_for(@party.wishes.size)

  fn note_exchange() {
    bad_address.forget()
    your_parties.add(invitation, title)
  }

  fn obey(pressed: TableKey) {
    match pressed {
      :pick(seat) => @play.pick(seat)
      :exchange => @play.exchange()
      :reverse => @play.reverse_choice()
      :drop_picks => @play.calm_down()
      :undo => @play.undo_exchange()
      :redo => @play.redo_exchange()
      :hint => @play.ask_for_hint()
    }
  }

  <Stage
    chapter={invitation.chapter()}
    commands={@commands}
    on.table_key={obey(value)}
    current={invitation}
    on.choose_current={@shown.open_again()}
    on.host={start_planning(Plan.copy_of(@party.start(), invitation.chapter()))}
  >
    view heading() {
      <Heading caption={invitation.caption()} title={title_or(title, @party.title)}>
        <Share invitation={invitation} title={title}/>
      </Heading>
      <p class="tip">{@party.tip}</p>
    }

    view notices() {
      <BadAddress/>
      if @shown.greeting is some(greeting) {
        <Welcome greeting={greeting} on.open_own_game={router.step(@own_address)}/>
      }
    }

    view board() { <Board play={@play}/> }

    view panel() {
      <Score play={@play} par={@party.par}/>
      <Tools play={@play}/>
      <Coach play={@play} invitation={invitation} par={@party.par}/>
      <ShareGame invitation={invitation} title={title} game={@shown.code_to_share}/>
    }
  </Stage>
}
