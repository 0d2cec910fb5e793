test "a title arrives as itself, and the exchanges come after it" {
  (title, written) = each(
    ("", ""),
    ("..", "&title=.."),
    ("a+b &#%41?=/..\\🎂", "&title=a%2Bb%20%26%23%2541%3F%3D%2F..%5C%F0%9F%8E%82"),
  )
  code = "tea_time-1850-5180"
  plan = plan_from(code) else panic("no plan")
  expect "{address_of_plan(plan, title)}" == "?plan={code}{written}"
  expect "{address_of("hosted-{code}", title: title)}" == "?party=hosted-{code}{written}"
  expect "{address_of_game("hosted-{code}", title, "ab-cb")}"
    == "?party=shared-hosted-{code}{written}#ab-cb"
}
