// The keyboard's shortcuts.
import widgets/shortcuts { Command }
import ./guests { Guest }

pub type Key =
  | pick(seat: Size)
  | exchange
  | reverse
  | drop_picks
  | undo
  | redo
  | hint
  | parties
  | help

// Any other key acts once for each press, however long it's held.
pub fn Key.may_repeat(self) -> Bool { self is :undo | :redo }

// None of these uses a letter from A to J, since those are the guests' initials.
pub const listed_commands: List<Command<Key>> = [
  Command { id: :exchange, label: "Let them loose", keys: "l" },
  Command { id: :reverse, label: "Reverse the pair", keys: "r" },
  Command { id: :drop_picks, label: "Drop the picks, or skip the run", keys: "escape" },
  Command { id: :undo, label: "Undo", keys: "mod+z" },
  Command { id: :redo, label: "Redo", keys: "mod+shift+z" },
  Command { id: :hint, label: "Take a hint", keys: "t" },
  Command { id: :parties, label: "Parties", keys: "p" },
  Command { id: :help, label: "How to play", keys: "?" },
]

pub fn planner_commands_for(seat_count: Size) -> List<Command<Key>> {
  commands_for(seat_count).filter(it => it.id is :pick(_) | :drop_picks | :undo | :parties | :help)
}

pub fn commands_for(seat_count: Size) -> List<Command<Key>> {
  listed_commands + List.filled_by(seat_count, seat => {
    guest = Guest.all[seat]
    Command { id: Key.pick(seat), label: "Pick {guest.label}", keys: guest.name[..1] }
  })
}
