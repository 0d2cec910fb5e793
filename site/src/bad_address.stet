// What was wrong with the address that led to the party on show. The player is told until their
// first exchange, or until they leave the party.

pub table Fault | words: Str {
  no_party      | "That address names no party, so here’s another."
  no_game       | "That game can’t be played, so here’s the party."
}

var found = Set<Fault>()

pub live faults = Fault.all.filter(fault => @found.has(fault))

pub fn note(fault: Fault, is_found: Bool) {
  _ = if is_found { @found.add(fault) } else { @found.swap_remove(fault) }
}

pub fn forget() { @found.clear() }
