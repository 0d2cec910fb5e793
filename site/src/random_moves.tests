// Plays at random in one tab, beside a plain model of the table, and compares them after each step.
import random { Rng }
import test_tabs { BrowserTab, css }
import ./rules/campaign { parties }
import ./rules/gifts { Gift }
import ./rules/model { Table, fewest_exchanges, table_of }
import ./test_helpers/party_steps {
  Guest, choose_party, gifts_drawn, picks_shown, score, stars_shown, start_exchange_by_keys,
}
import ./test_helpers/tab_steps { open_quietly }
import ./test_helpers/words

with test_tabs

const names: List<Text> = ["Ada", "Bo", "Cleo", "Dev", "Esme", "Finn", "Gus"]

type Step =
  | pick
  | exchange
  | follow_hint
  | reverse
  | drop_picks
  | undo
  | redo
  | restart
  | hint
  | come_back

data Session {
  number: Int,
  par: Int,
  fewest: Map<List<Gift>, Int>,
  // The table at the start and after each exchange, including those that Redo would bring back.
  tables: List<Table>,
  exchange_count: Size = 0,
  picks: List<Size> = [],
  is_running: Bool = false,
  was_hinted: Bool = false,
  best_stars: Int = 0,
}

fn seats_picked(tab: BrowserTab) -> List<Size> { picks_shown(tab).map(guest => guest.seat()) }

fn Session.now(self) -> Table { @tables[@exchange_count] }

fn Session.stars(self) -> Int {
  over = @exchange_count - @par
  if over == 0 and not @was_hinted { 3 } else if over <= 2 { 2 } else { 1 }
}

fn Session.calm_down(edit self) {
  @picks = []
  @is_running = false
}

fn Session.pick(edit self, tab: BrowserTab, seat: Size) {
  tab.press(Guest.all[seat].initial())
  @is_running = false
  if @now().is_won() or @now().is_asleep(seat) { return }
  match @picks.find(seat) {
    some(at) => @picks.truncate(at)
    none => if @picks.size == 2 { @picks[1] = seat } else { @picks.push(seat) }
  }
}

fn Session.after_picks(self) -> Table {
  @now().after_exchange(@now().gifts[@picks[0]], @now().gifts[@picks[1]])
}

fn Session.exchange(edit self, tab: BrowserTab) {
  tab.press("l")
  if @picks.size < 2 { return }
  after = @after_picks()
  @exchange_count += 1
  @tables.truncate(@exchange_count)
  @tables.push(after)
  @picks = []
  @is_running = true
  if after.is_won() { @best_stars = max(@best_stars, @stars()) }
}

// Any shortest solution will do, so the model takes the page's pair and checks that it starts one.
fn Session.ask_twice_for_hint(edit self, tab: BrowserTab) {
  for _ in 0..2 { tab.press("t") }
  @calm_down()
  if @now().is_won() { return }
  said = tab.texts(css(".hint"))[0]
  count = @fewest.get(@now().gifts) else {
    expect said.starts_with("No solution was found")
    return
  }

  @was_hinted = true
  @picks = seats_picked(tab)
  (first, second) = (names[@picks[0]], names[@picks[1]])
  exchanges = if count == 1 { "1 exchange" } else { "{count} exchanges" }
  expect said
    == "From here it can be done in {exchanges}. {first} is picked first, and then {second}."
  expect @fewest.get(@after_picks().gifts) == count - 1
}

// The game is as it was left, unless it was won.
fn Session.come_back(edit self, tab: BrowserTab, edit rng: Rng) {
  match rng.below(3) {
    0 => tab.reload()
    1 => for number in [2, @number] { choose_party(tab, number) }
    else => {
      // What's played at another party mustn't reach this one.
      tab.visit("/?party=5")
      start_exchange_by_keys(tab, :ada, :bo)
      tab.press("ctrl+z")
      tab.visit("/?party={@number}")
    }
  }

  @calm_down()
  if @now().is_won() { @start_over() }
}

fn Session.start_over(edit self) {
  if @now().is_won() { @was_hinted = false }
  @tables.truncate(1)
  @exchange_count = 0
}

fn Session.take_step(edit self, tab: BrowserTab, edit rng: Rng) {
  seat_count = @now().gifts.size
  match rng.choice(Step.all) else panic("no steps") {
    :pick => @pick(tab, rng.below(seat_count))
    :exchange => {
      for _ in 0..2 { @pick(tab, rng.below(seat_count)) }
      @exchange(tab)
    }
    :hint => @ask_twice_for_hint(tab)
    :follow_hint => {
      @ask_twice_for_hint(tab)
      @exchange(tab)
    }
    :reverse => {
      tab.press("r")
      @picks.reverse()
    }
    :drop_picks => {
      tab.press("escape")
      @calm_down()
    }
    :undo => {
      tab.press("ctrl+z")
      @calm_down()
      if @exchange_count > 0 { @exchange_count -= 1 }
    }
    :redo => {
      tab.press("ctrl+shift+z")
      @calm_down()
      if @exchange_count + 1 < @tables.size { @exchange_count += 1 }
    }
    :restart => if @exchange_count > 0 {
      tab.click("Restart")
      @calm_down()
      @start_over()
    }
    :come_back => @come_back(tab, edit rng)
  }
}

fn happy_count(seated: Table) -> Int {
  seated.gifts.count(gift => seated.gifts.find(gift) == seated.wishes.find(gift))
}

fn expect_forecast(tab: BrowserTab, now: Table, after: Table) {
  outcome = if after.is_won() {
    "That would make everyone happy!"
  } else {
    "That would leave {happy_count(after)} of {after.gifts.size} guests happy."
  }

  expect tab.texts(css(".outcome")) == [outcome]
  for seat, gift in after.gifts {
    arrival = ".arrival[data-seat='{seat}']"
    if gift == now.gifts[seat] {
      expect tab.count(css(arrival)) == 0
    } else {
      expect tab.attribute(css(arrival), "data-gift") == gift.name
      expect (tab.count(css("{arrival} .tick")) == 1) == (gift == after.wishes[seat])
    }
  }
}

fn Session.expect_shown(self, tab: BrowserTab) {
  expect seats_picked(tab) == @picks
  expect tab.is_disabled("Undo") == (@exchange_count == 0)
  expect tab.is_disabled("Redo") == (@exchange_count + 1 == @tables.size)
  expect tab.is_enabled(words.share_game) == (@exchange_count > 0 and not @now().is_won())
  saved = tab.stored(:local, "gifts-got-loose.progress")
  expect saved == if @best_stars > 0 { "\{\"stars\":\{\"{@number}\":{@best_stars}}}" } else { none }
  expect tab.is_visible("They’re loose!") == @is_running
  if @is_running { return }

  now = @now()
  for seat, gift in now.gifts {
    expect tab.attribute(css("#seat-{seat} .wish"), "data-gift") == now.wishes[seat].name
    expect (tab.count(css(".asleep[data-gift={gift.name}]")) == 1) == now.is_asleep(seat)
  }

  expect gifts_drawn(tab) == now.gifts
  expect score(tab) == ["{@exchange_count}", "{@par}", "{happy_count(now)} of {now.gifts.size}"]
  expect tab.is_visible("Everyone’s happy!") == now.is_won()
  if now.is_won() { expect stars_shown(tab, ".coach") == "{@stars()} of 3 stars" }
  if @picks.size == 2 { expect_forecast(tab, now, @after_picks()) }
}

// These have at most five gifts awake, so that the model can solve every seating.
test "the page keeps step with the model, whatever the player does" {
  set_time_limit(120s)
  number = each(1, 4, 7, 8, 9, 13)
  var rng = random.stream(each(0..4), number)
  party = parties[number - 1]
  start = table_of(party.wishes, party.gifts, party.sleep)
  fewest = fewest_exchanges(start.every_seating())
  var session = Session { number, par: party.par, fewest, tables: [start] }
  tab = open_quietly("/?party={number}")
  for _ in 0..40 {
    session.take_step(tab, edit rng)
    session.expect_shown(tab)
  }
}
