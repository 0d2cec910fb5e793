// What a party's screen and the planner's have in common: the top bar, a table with a header and a
// panel beside it, the keyboard, and the dialogs that open over them.
import widgets/shortcuts { Command }
import widgets/toasts
import ./dialogs/help { Help }
import ./dialogs/party_list { PartyList }
import ./keys { Dialog, Key, TableKey }
import ./rules/campaign { Chapter }
import ./rules/invitation { Invitation }
import ./top_bar { TopBar }

// `current`, on.choose_current and on.host are for the list of parties, and the planner has none.
pub view Stage(
  chapter: Chapter,
  commands: [Command<Key>],
  on.table_key: TableKey,
  current: read Invitation? = none,
  on.choose_current,
  on.host,
  heading: view(),
  notices: view(),
  board: view(),
  panel: view(),
) {
  var open_dialog: Dialog? = none
  var listener = shortcuts.Listener()

  fn obey(pressed: Key) {
    match pressed {
      :at_table(key) => on.table_key(key)
      :open(dialog) => @open_dialog = dialog
    }
  }

  <div
    class="room light {chapter.name}"
    on.keydown={
      if event.in_text_field { return }
      pressed = @listener.press(event, commands) else return
      if pressed.may_repeat() or not event.repeat { obey(pressed) }
    }
  >
    <TopBar on.parties={@open_dialog = :parties} on.help={@open_dialog = :help}/>
    <main>
      <header>heading()</header>
      <div class="table">
        notices()
        <div class="floor"><div class="square">board()</div></div>
      </div>
      <div class="panel">panel()</div>
    </main>
    match @open_dialog {
      some(:parties) => {
        <PartyList
          current={current}
          on.choose_current={on.choose_current()}
          on.host={on.host()}
          on.close={@open_dialog = none}
        />
      }
      some(:help) => <Help on.close={@open_dialog = none}/>
      none => {}
    }
    <toasts.ToastList/>
  </div>
}

// The screen's name, with any control beside it.
pub view Heading(caption: Str, title: Str, children: view()) {
  <div class="heading">
    <hgroup>
      <small>{caption}</small>
      <h2 class="as-typed"><bdi>{title}</bdi></h2>
    </hgroup>
    children()
  </div>
}
