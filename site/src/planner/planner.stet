// The screen where a party is planned: its table, and the controls that change it.
import widgets/shortcuts
import ../board/board { PlanBoard }
import ../dialogs/help { Help }
import ../dialogs/party_list { PartyList }
import ../keys { Key, planner_commands_for }
import ../rules/plan { Plan }
import ../stage { Dialog, Heading, Stage }
import ./guest_card { GuestCard }
import ./planning { planning }
import ./settings { Settings }
import ./verdict_bar { VerdictBar }

pub view Planner(plan: Plan, title: Str) {
  var open_dialog: Dialog? = none
  var listener = shortcuts.Listener()
  live host = planning(plan, title)
  live commands = planner_commands_for(plan.seating.seat_count())

  fn obey(pressed: Key) {
    match pressed {
      :pick(seat) => @host.pick(seat)
      :drop_picks => @host.drop_pick()
      :undo => @host.undo()
      :parties => @open_dialog = :parties
      :help => @open_dialog = :help
      :exchange | :reverse | :redo | :hint => {}
    }
  }

  <Stage
    chapter={plan.chapter}
    on.parties={@open_dialog = :parties}
    on.help={@open_dialog = :help}
    on.keydown={
      if event.in_text_field { return }
      pressed = @listener.press(event, @commands) else return
      if pressed.may_repeat() or not event.repeat { obey(pressed) }
    }
  >
    view heading() {
      <Heading caption="{plan.chapter.title} · Planner" title="Host a party"/>
    }

    view board() {
      <PlanBoard seating={plan.seating} picked={@host.picked} on.pick={@host.pick(value)}/>
    }

    view panel() {
      <GuestCard host={@host}/>
      <Settings host={@host}/>
      <VerdictBar host={@host}/>
    }

    view dialogs() {
      match @open_dialog {
        some(:parties) => <PartyList current={none} on.close={@open_dialog = none}/>
        some(:help) => <Help on.close={@open_dialog = none}/>
        none => {}
      }
    }
  </Stage>
}
