// Words that several tests expect. They're written out here, apart from the page's own, so that a
// slip in the page can't change both.

pub const no_party = "That address names no party, so here’s another."
pub const refusal = "That game can’t be played, so here’s the party."
pub const welcome = "A friend got this far. Can you finish?"
pub const cost = "A hint was used, so two stars is the most."
pub const warning = "Playing on replaces your own game here."
pub const offer = "Open my game"
pub const share_game = "Share my game"
pub const copied = "The address is copied."
