// What the page's address says. README.md gives its forms.
import router
import url
import ./rules/invitation { Invitation }
import ./rules/plan { Plan }
import ./rules/plan_code { code_of, plan_from }
import ./rules/shared_game { shared_prefix }
import ./rules/title { Title }

// These change less often than the address, which saves solving a hosted party again.
live party_code: Text? = router.query("party").map(it => it.strip_prefix(shared_prefix) else it)
live party_title = title_asked_for()

// The code is an invitation's.
pub fn address_of(code: Str, title: Str) -> Href {
  if title.is_empty() { "?party={code}" } else { "?party={code}&title={title}" }
}

// The game's code is that of its exchanges.
pub fn address_of_game(code: Str, title: Str, game: Str) -> Href {
  shared = "{shared_prefix}{code}"
  if title.is_empty() { "?party={shared}#{game}" } else { "?party={shared}&title={title}#{game}" }
}

// A link in a list of parties. The open party's doesn't drop a shared game, which is partway
// through.
pub fn link_to(code: Str, is_current: Bool, title: Str = "") -> Href {
  match exchanges_asked_for() {
    some(game) if is_current => address_of_game(code, title, game)
    else => address_of(code, title)
  }
}

pub fn address_of_plan(plan: Plan, title: Str) -> Href {
  code = code_of(plan)
  if title.is_empty() { "?plan={code}" } else { "?plan={code}&title={title}" }
}

// An address that asks for a party gives that, whatever else is in it.
pub fn plan_asked_for() -> Plan? {
  if router.query("party") is not none or title_asked_for() is none { return none }
  plan_from(try router.query("plan"))
}

pub fn party_asked_for() -> Invitation? {
  invitation = try Invitation.from_code(try @party_code)
  if invitation is :hosted(_) and @party_title is none { none } else { invitation }
}

// The code of a shared game's exchanges. Any other address's fragment means nothing.
pub fn exchanges_asked_for() -> Text? {
  if (try router.query("party")).starts_with(shared_prefix) { router.fragment() } else { none }
}

// None if it's too long, or cut off in the middle of a character, which router.query would hide.
pub fn title_asked_for() -> Title? {
  (_, query) = router.url.cut('#').0.cut('?')
  params = url.parse_query_bytes(query else "", :ampersand)
  param = params.first_where(it => it.name == "title".bytes) else return ""
  Title.of(try param.value.utf8())
}
