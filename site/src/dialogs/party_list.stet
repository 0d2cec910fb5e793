// Every party that there is to go to, with the stars earned at each.
import icons { Icon }
import ../address { link_to }
import ../art/stars { StarRow }
import ../best_stars
import ../rules/campaign { Chapter, PartyNumber, chapter_of, parties }
import ../rules/invitation { Invitation }
import ../travel { go_to_surprise, party_of_the_day }
import ./frame { Frame }
import ./your_list { YourList }

// No party is current in the planner.
pub view PartyList(current: read Invitation?, on.choose_current, on.host, on.close) {
  var today = party_of_the_day()
  live current_code = current?.code()

  // A link to the party that's open leaves the address as it is, so the room has to be told.
  fn choose(code: Str) {
    if code == @current_code { on.choose_current() }
    on.close()
  }

  <Frame title="Parties" on.close={on.close()}>
    <header class="summary">
      <p id="star-total">
        "You have {best_stars.progress.campaign_stars()} of {3 * parties.size} stars."
      </p>
      if current is not none {
        <button class="primary" on.click={on.host()}>
          <Icon name={icons.pencil_ruler}/>"Host a party"
        </button>
      }
    </header>
    <a
      class="daily"
      id="daily"
      href={link_to(@today.code(), current == @today)}
      on.click={choose(@today.code())}
    >
      <Icon name={icons.calendar_heart}/>
      <span><b>"Party of the day"</b><br/>{@today.caption()}</span>
      <StarRow stars={best_stars.progress.stars_at(@today.code())} class="stars"/>
    </a>
    for chapter in Chapter.all {
      <section class="{chapter.name}">
        <header>
          <h3>{chapter.title} " " <small>{chapter.summary}</small></h3>
          <button
            class="ghost small"
            aria-label="Surprise me at {chapter.title.lower_ascii()}"
            on.click={
              go_to_surprise(chapter)
              on.close()
            }
          >
            <Icon name={icons.dices}/>"Surprise me"
          </button>
        </header>
        <div class="tiles">
          for number in 1..=parties.size if chapter_of(number) == chapter {
            <Tile
              number={number}
              is_current={current == :numbered(number)}
              on.click={choose(Invitation.numbered(number).code())}
            />
          }
        </div>
      </section>
    }
    <YourList current={@current_code} on.choose={choose(value)}/>
  </Frame>
}

view Tile(number: PartyNumber, is_current: Bool, ...a) {
  <a
    class="tile"
    id="party-{number}"
    href={link_to(Invitation.numbered(number).code(), is_current)}
    aria-current={if is_current { "page" }}
    ...
  >
    <b>"{number}"</b>
    <span>{parties[number - 1].title}</span>
    <StarRow stars={best_stars.progress.stars_for_number(number)} class="stars"/>
  </a>
}
