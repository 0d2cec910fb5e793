// The part of Parties that lists the hosted ones.
import icons { Icon }
import storage
import ../address { link_to }
import ../art/stars { StarRow }
import ../rules/hosted { usual_title }
import ../rules/invitation { hosted_plan_in }
import ../rules/title { title_or }
import ../your_parties { Entry }

// Parties are named by their invitations' codes.
pub view YourList(current: Text?, on.choose: Text) {
  var entries = your_parties.listed()
  live other_tabs = storage.watch(your_parties.key_prefix, on.outside_change: look_again())

  fn look_again() { @entries = your_parties.listed() }

  <section id="your-parties" tabindex="-1" aria-label="Your parties">
    <h3>"Your parties"</h3>
    if @entries.is_empty() {
      <p>"The parties that you host will be here, and friends’ once you’ve made an exchange."</p>
    }
    <ul>
      for (code, entry) in @entries key code {
        <Row
          code={code}
          entry={entry}
          is_current={current == code}
          on.choose={on.choose(code)}
          on.remove={
            your_parties.remove(code)
            look_again()
          }
        />
      }
    </ul>
  </section>
}

view Row(code: Str, entry: Entry, is_current: Bool, on.choose, on.remove) {
  // A key that was damaged names no party.
  plan = hosted_plan_in(code) else return
  title = title_or(entry.title, usual_title)

  <li class="{plan.chapter.name}">
    <a
      href={link_to(code, is_current, title: entry.title)}
      aria-current={if is_current { "page" }}
      on.click={on.choose()}
    >
      <b class="as-typed"><bdi>{title}</bdi></b>
      <small>"Par {entry.par} · {plan.chapter.title}"</small>
      <StarRow stars={entry.stars} class="stars"/>
    </a>
    <button class="ghost small" aria-label="Remove {title}" on.click={on.remove()}>
      <Icon name={icons.trash}/><span class="wide-only">"Remove"</span>
    </button>
  </li>
}
