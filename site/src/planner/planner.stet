// The screen where a party is planned: its table, and the controls that change it.
import ../board/board { PlanBoard }
import ../keys { TableKey, planner_commands_for }
import ../rules/plan { Plan }
import ../stage { Heading, Stage }
import ./guest_card { GuestCard }
import ./planning { planning }
import ./settings { Settings }
import ./verdict_bar { VerdictBar }

pub view Planner(plan: Plan, title: Str) {
  live host = planning(plan, title)
  live commands = planner_commands_for(plan.seating.seat_count())

  fn obey(pressed: TableKey) {
    match pressed {
      :pick(seat) => @host.pick(seat)
      :drop_picks => @host.drop_pick()
      :undo => @host.undo()
      :exchange | :reverse | :redo | :hint => {}
    }
  }

  <Stage chapter={plan.chapter} commands={@commands} on.table_key={obey(value)}>
    view heading() {
      <Heading caption="{plan.chapter.title} · Planner" title="Host a party"/>
    }

    view board() {
      <PlanBoard seating={plan.seating} picked={@host.picked} on.pick={@host.pick(value)}/>
    }

    view panel() {
      <GuestCard host={@host}/>
      <Settings host={@host}/>
      <VerdictBar host={@host}/>
    }
  </Stage>
}
