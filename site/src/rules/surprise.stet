// Makes up a party. The same seed always gives the same one, so its link can be shared.
// Every draw and every deal that's thrown away affects which, and invitation.tests pins the result.
import random { Rng }
import ./campaign { Chapter }
import ./gifts { Gift }
import ./party { Party }
import ./seating { Sleep }

// The sleepers are the gifts that start out at home.
data Recipe { seat_count: Size, sleeper_count: Size, par: Int }

table recipe_for(chapter: Chapter) -> Recipe {
  :tea_time => Recipe { seat_count: 5, sleeper_count: 0, par: 2 }
  :nap_time => Recipe { seat_count: 7, sleeper_count: 2, par: 2 }
  :bedtime  => Recipe { seat_count: 7, sleeper_count: 1, par: 3 }
}

// Deals until the solver agrees with the recipe's par, which seldom takes more than a few tries.
pub fn make_up(title: Str, chapter: Chapter, seed: Int) -> Party {
  claim result.has_true_par() and result.par >= 2
  claim result.start().is_bedtime == (chapter == :bedtime)

  var rng = random.stream(seed, Int(chapter))
  loop {
    party = deal(edit rng, title, chapter)
    if party.start().happy_count() > recipe_for(chapter).sleeper_count { continue }
    if party.has_true_par() { return party }
  }
}

fn deal(edit rng: Rng, title: Str, chapter: Chapter) -> Party {
  recipe = recipe_for(chapter)
  wishes = rng.sample(Gift.all, recipe.seat_count)
  var seats = List.filled_by(recipe.seat_count, seat => Size(seat))
  rng.shuffle(edit seats)
  (sleepers, awake) = (seats[..recipe.sleeper_count], seats[recipe.sleeper_count..])

  var gifts = wishes
  for index, from in rng.sample(awake, awake.size) { gifts[awake[index]] = wishes[from] }

  sleep = match chapter {
    :tea_time => Sleep.nobody
    :nap_time => Sleep.nappers(sleepers)
    :bedtime => Sleep.bedtime
  }

  Party { title, tip: chapter.summary, par: recipe.par, wishes, gifts, sleep }
}

test "a party that's made up has its chapter's sleepers and a true par" (
  chapter: Chapter,
  seed: Int,
) {
  set_time_limit(120s)
  party = make_up("Test", chapter, seed)
  expect party.has_true_par()
  expect party.start().asleep.count(is_asleep => is_asleep) == [0, 2, 1][Int(chapter)]
  expect party.start().is_bedtime == (chapter == :bedtime)
}
