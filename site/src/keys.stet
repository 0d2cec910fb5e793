// The keyboard's shortcuts.
import widgets/shortcuts { Command }
import ./guests { Guest }

pub type Dialog = parties | help

// Each screen has its own use for these.
pub type TableKey = pick(seat: Size) | exchange | reverse | drop_picks | undo | redo | hint

pub type Key = at_table(TableKey) | open(Dialog)

// Any other key acts once for each press, however long it's held.
pub fn Key.may_repeat(self) -> Bool { self is :at_table(:undo | :redo) }

// None of these uses a letter from A to J, since those are the guests' initials.
pub const listed_commands: List<Command<Key>> = [
  Command { id: :at_table(:exchange), label: "Let them loose", keys: "l" },
  Command { id: :at_table(:reverse), label: "Reverse the pair", keys: "r" },
  Command { id: :at_table(:drop_picks), label: "Drop the picks, or skip the run", keys: "escape" },
  Command { id: :at_table(:undo), label: "Undo", keys: "mod+z" },
  Command { id: :at_table(:redo), label: "Redo", keys: "mod+shift+z" },
  Command { id: :at_table(:hint), label: "Take a hint", keys: "t" },
  Command { id: :open(:parties), label: "Parties", keys: "p" },
  Command { id: :open(:help), label: "How to play", keys: "?" },
]

pub fn planner_commands_for(seat_count: Size) -> List<Command<Key>> {
  commands_for(seat_count)
    .filter(it => it.id is :at_table(:pick(_) | :drop_picks | :undo) | :open(_))
}

pub fn commands_for(seat_count: Size) -> List<Command<Key>> {
  listed_commands + List.filled_by(seat_count, seat => {
    guest = Guest.all[seat]
    Command { id: Key.at_table(:pick(seat)), label: "Pick {guest.label}", keys: guest.name[..1] }
  })
}
