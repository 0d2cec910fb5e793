// What the page's address says. README.md gives its forms.
import router
import url
import ./rules/invitation { Invitation }
import ./rules/plan { Plan }
import ./rules/plan_code { code_of, plan_from }
import ./rules/title { Title }

// The code is an invitation's.
pub fn address_of(code: Str, title: Str) -> Href {
  if title.is_empty() { "?party={code}" } else { "?party={code}&title={title}" }
}

pub fn address_of_plan(plan: Plan, title: Str) -> Href {
  code = code_of(plan)
  if title.is_empty() { "?plan={code}" } else { "?plan={code}&title={title}" }
}

// An address that asks for a party gives that, whatever else is in it.
pub fn plan_asked_for() -> Plan? {
  if router.query("party") is not none or title_asked_for() is none { return none }
  plan_from(try router.query("plan"))
}

pub fn party_asked_for() -> Invitation? {
  invitation = try Invitation.from_code(try router.query("party"))
  if invitation is :hosted(_) and title_asked_for() is none { none } else { invitation }
}

// None if it's too long, or cut off in the middle of a character, which router.query would hide.
pub fn title_asked_for() -> Title? {
  (_, query) = router.url.cut('#').0.cut('?')
  params = url.parse_query_bytes(query else "", :ampersand)
  param = params.first_where(it => it.name == "title".bytes) else return ""
  Title.of(try param.value.utf8())
}
