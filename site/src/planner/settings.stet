// What can be changed for the whole party.
import icons { Icon }
import ../rules/campaign { Chapter }
import ../rules/hosted { usual_title }
import ../rules/title { max_title_length }
import ./planning { planning }
import ./shuffler { Shuffler }

pub view Settings(host: planning) {
  plan = host.plan

  <div class="settings">
    <div class="choices">
      <button
        class="on-wall"
        disabled={not plan.can_add_guest()}
        on.click={host.change_to(host.plan.with_guest_added())}
      >
        <Icon name={icons.user_plus}/>"Add a guest"
      </button>
      <button
        class="on-wall"
        disabled={not plan.can_remove_guest()}
        on.click={host.change_to(host.plan.without_last_guest())}
      >
        <Icon name={icons.user_minus}/>"Remove last guest"
      </button>
    </div>
    <div class="choices" role="group" aria-label="Time of day">
      for chapter in Chapter.all {
        <button
          class="on-wall"
          aria-pressed={chapter == plan.chapter}
          on.click={host.change_to(host.plan.at(chapter))}
        >
          {chapter.title}
        </button>
      }
    </div>
    <Shuffler host={host}/>
    <label>
      "Title, of up to {max_title_length} characters"
      <input
        id="title"
        dir="auto"
        autocomplete="off"
        placeholder={usual_title}
        value={host.title}
        on.input={host.rename(value)}
      />
    </label>
  </div>
}
