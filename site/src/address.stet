// How the page's address is put together and taken apart. README.md gives its forms. The codes in
// it are in rules/invitation.stet, rules/plan_code.stet and rules/shared_game.stet.
import router
import url
import ./rules/invitation { Invitation }
import ./rules/plan { Plan }
import ./rules/plan_code { code_of_plan, plan_from }
import ./rules/shared_game { shared_prefix }
import ./rules/title { Title }

fn with_title(address: Href, title: Str) -> Href {
  if title.is_empty() { address } else { "{address}&title={title}" }
}

// The code is an invitation's.
pub fn address_of(code: Str, title: Str = "") -> Href { with_title("?party={code}", title) }

// The game's code is that of its exchanges.
pub fn address_of_game(code: Str, title: Str, game: Str) -> Href {
  "{address_of("{shared_prefix}{code}", title: title)}#{game}"
}

pub fn address_of_plan(plan: Plan, title: Str) -> Href {
  with_title("?plan={code_of_plan(plan)}", title)
}

// A link in a list of parties. The open party's doesn't drop a shared game, which is partway
// through.
pub fn link_to(code: Str, is_current: Bool, title: Str = "") -> Href {
  match exchanges_asked_for() {
    some(game) if is_current => address_of_game(code, title, game)
    else => address_of(code, title: title)
  }
}

// The title is "" unless the party is hosted. `shared` is the code of a shared game's exchanges.
pub data PartyRequest { invitation: Invitation, title: Text = "", shared: Text? = none }
pub data PlanRequest { plan: Plan, title: Text }

// These change less often than the address, which saves solving a hosted party again.
live party_code: Text? = router.query("party").map(it => it.strip_prefix(shared_prefix) else it)
live named_party = if @party_code is some(code) { Invitation.from_code(code) } else { none }

// False for the plain front page.
pub fn asks_for_anything() -> Bool {
  router.query("party") is not none or router.query("plan") is not none
}

pub fn party_asked_for() -> PartyRequest? {
  invitation = try @named_party

  // Only a hosted party has a title, so nothing is wrong with any other's.
  title: Text = if invitation is :hosted(_) { try title_asked_for() } else { "" }
  PartyRequest { invitation, title, shared: exchanges_asked_for() }
}

// An address that asks for a party gives that, whatever else is in it.
pub fn plan_asked_for() -> PlanRequest? {
  if @party_code is not none { return none }
  PlanRequest { plan: try plan_from(try router.query("plan")), title: try title_asked_for() }
}

// A fragment means nothing unless the address is a shared game's.
fn exchanges_asked_for() -> Text? {
  if (try router.query("party")).starts_with(shared_prefix) { router.fragment() } else { none }
}

// None if it's too long, or cut off in the middle of a character, which router.query would hide.
fn title_asked_for() -> Title? {
  (_, query) = router.url.cut('#').0.cut('?')
  params = url.parse_query_bytes(query else "", :ampersand)
  param = params.first_where(it => it.name == "title".bytes) else return ""
  Title.of(try param.value.utf8())
}
