// The eighteen parties that teach the game, in order. A test checks each par against the solver.
import ./party { Party }

pub const parties_per_chapter = 6

pub table Chapter | title: Str | summary: Str {
  tea_time        | "Tea time" | "Every gift is wide awake."
  nap_time        | "Nap time" | "Runners skip the sleepers."
  bedtime         | "Bedtime"  | "Gifts nod off as they get home."
}

pub const parties: List<Party> = [
  Party {
    title: "Just one swap",
    tip: "Get every guest the gift in their thought bubble. One exchange is all this takes.",
    par: 1,
    wishes: [:tortoise, :duckling, :robot, :puppy, :kitten],
    gifts: [:kitten, :robot, :puppy, :tortoise, :duckling],
  },
  Party {
    title: "Mind the rush",
    tip: "The bigger number is faster and runs first. It may shuffle the slower gift before that one sets off.",
    par: 1,
    wishes: [:duckling, :puppy, :kitten, :teeth, :robot, :tortoise],
    gifts: [:kitten, :duckling, :puppy, :robot, :tortoise, :teeth],
  },
  Party {
    title: "Clockwork wins",
    tip: "When the two numbers are equal, the wind-up toy is faster than the animal.",
    par: 1,
    wishes: [:robot, :teeth, :train, :duckling, :mouse, :kitten],
    gifts: [:teeth, :mouse, :kitten, :train, :duckling, :robot],
  },
  Party {
    title: "Second helpings",
    tip: "This takes two exchanges. Make a few guests happy, and see what’s left.",
    par: 2,
    wishes: [:tortoise, :duckling, :mouse, :robot],
    gifts: [:mouse, :robot, :duckling, :tortoise],
  },
  Party {
    title: "Pass the jelly",
    tip: "A gift that’s already home can still be shuffled away, and shuffled back again.",
    par: 2,
    wishes: [:teeth, :duckling, :tortoise, :robot, :kitten],
    gifts: [:duckling, :teeth, :robot, :kitten, :tortoise],
  },
  Party {
    title: "Full house",
    tip: "A run only stirs up the seats that it passes, so look for guests who are one seat off.",
    par: 2,
    wishes: [:kitten, :robot, :tortoise, :puppy, :mouse, :duckling],
    gifts: [:duckling, :tortoise, :puppy, :mouse, :kitten, :robot],
  },
  Party {
    title: "Do not disturb",
    tip: "A sleeping gift never moves. Runners go past it, and don’t count its seat.",
    par: 1,
    wishes: [:hare, :puppy, :tortoise, :duckling, :teeth, :kitten],
    gifts: [:kitten, :hare, :tortoise, :puppy, :duckling, :teeth],
    sleep: :nappers([2]),
  },
  Party {
    title: "Lap of honor",
    tip: "With so many asleep, a fast gift can run all the way round and keep going.",
    par: 1,
    wishes: [:racer, :puppy, :train, :kitten, :hare, :duckling, :robot],
    gifts: [:robot, :puppy, :hare, :kitten, :racer, :duckling, :train],
    sleep: :nappers([1, 3, 5]),
  },
  Party {
    title: "On tiptoe",
    tip: "A gift that shuffles back skips the sleepers too.",
    par: 2,
    wishes: [:kitten, :teeth, :tortoise, :puppy, :mouse, :racer],
    gifts: [:kitten, :puppy, :racer, :tortoise, :mouse, :teeth],
    sleep: :nappers([0, 4]),
  },
  Party {
    title: "Forty winks",
    tip: "The seats on each side of a sleeper are as good as next to each other.",
    par: 2,
    wishes: [:duckling, :hare, :tortoise, :robot, :train, :mouse, :kitten],
    gifts: [:duckling, :kitten, :train, :robot, :hare, :tortoise, :mouse],
    sleep: :nappers([0, 3]),
  },
  Party {
    title: "The big table",
    tip: "Six gifts are awake, and there’s just one way to do it in two.",
    par: 2,
    wishes: [:train, :racer, :duckling, :robot, :kitten, :tortoise, :puppy, :teeth],
    gifts: [:train, :teeth, :robot, :kitten, :racer, :tortoise, :duckling, :puppy],
    sleep: :nappers([0, 5]),
  },
  Party {
    title: "Sugar rush",
    tip: "Three exchanges, and plenty of ways to get there.",
    par: 3,
    wishes: [:duckling, :racer, :robot, :mouse, :puppy, :hare, :tortoise, :teeth],
    gifts: [:robot, :tortoise, :racer, :mouse, :duckling, :hare, :puppy, :teeth],
    sleep: :nappers([3, 5, 7]),
  },
  Party {
    title: "Heavy eyelids",
    tip: "It’s late. From now on, a gift that ends an exchange with its own guest falls asleep there.",
    par: 2,
    wishes: [:kitten, :duckling, :puppy, :robot, :tortoise],
    gifts: [:tortoise, :puppy, :duckling, :kitten, :robot],
    sleep: :bedtime,
  },
  Party {
    title: "One more story",
    tip: "Each gift that nods off makes the ring shorter for the rest.",
    par: 2,
    wishes: [:teeth, :hare, :duckling, :train, :tortoise, :kitten],
    gifts: [:train, :duckling, :teeth, :tortoise, :kitten, :hare],
    sleep: :bedtime,
  },
  Party {
    title: "Pajama parade",
    tip: "Careful: the last few gifts may be left with no way home. You can always undo.",
    par: 2,
    wishes: [:tortoise, :kitten, :mouse, :robot, :teeth, :duckling, :puppy],
    gifts: [:puppy, :teeth, :kitten, :mouse, :robot, :tortoise, :duckling],
    sleep: :bedtime,
  },
  Party {
    title: "Midnight feast",
    tip: "Two gifts left? They can only get home if their numbers add up to an even number.",
    par: 3,
    wishes: [:kitten, :mouse, :duckling, :racer, :robot, :puppy],
    gifts: [:robot, :puppy, :kitten, :mouse, :racer, :duckling],
    sleep: :bedtime,
  },
  Party {
    title: "Counting sheep",
    tip: "Tuck in one or two at a time.",
    par: 3,
    wishes: [:tortoise, :duckling, :train, :mouse, :robot, :kitten, :teeth, :hare],
    gifts: [:robot, :hare, :teeth, :mouse, :duckling, :tortoise, :train, :kitten],
    sleep: :bedtime,
  },
  Party {
    title: "Lights out",
    tip: "Everyone came. Send them all home happy.",
    par: 3,
    wishes: [:tortoise, :puppy, :racer, :teeth, :duckling, :train, :robot, :hare, :kitten],
    gifts: [:robot, :duckling, :hare, :teeth, :tortoise, :racer, :train, :puppy, :kitten],
    sleep: :bedtime,
  },
]

// Parties are numbered from 1, as the page shows them.
pub type PartyNumber = Int where 1 <= it <= parties.size

pub fn chapter_of(number: PartyNumber) -> Chapter {
  Chapter.all[(number - 1) / parties_per_chapter]
}
