// What can be changed for the guest who's picked.
import icons { Icon }
import ../art/gift_art { GiftIcon, color_of }
import ../guests { name_at }
import ../rules/gifts { Gift }
import ../rules/plan { Plan }
import ./planning { planning }

pub view GuestCard(host: planning) {
  (plan, picked) = (host.plan, host.picked)

  // The change drops the pick and disables these buttons, so the focus goes back to the guest.
  fn change(seat: Size, next: Plan) {
    host.change_to(next)
    Window.focus("seat-{seat}")
  }

  <section class="guest-card">
    <div role="status">
      if picked is some(seat) {
        <h3>"What does {name_at(seat)} wish for?"</h3>
        <p>"Or pick another guest, to swap boxes."</p>
      } else {
        <h3>"Pick a guest, for a new wish"</h3>
        <p>"Or pick two, to swap their boxes."</p>
      }
    </div>
    <div class="wishes">
      for gift in Gift.all {
        <button
          class="plain"
          style.--gift={color_of(gift)}
          aria-label="Wish for the {gift.label}"
          aria-pressed={picked is some(seat) and plan.seating.wishes[seat] == gift}
          disabled={picked is none}
          on.click={if picked is some(seat) { change(seat, plan.with_wish(seat, gift)) }}
        >
          <GiftIcon gift={gift} class="picture"/>
          <b>"{gift.seats}"</b>
          <small>{gift.label}</small>
        </button>
      }
    </div>
    if plan.chapter == :nap_time {
      is_asleep = picked is some(seat) and plan.seating.asleep[seat]
      <div class="nap">
        <button
          disabled={not (picked is some(seat) and plan.can_nap(seat))}
          on.click={if picked is some(seat) { change(seat, plan.with_nap_toggled(seat)) }}
        >
          <Icon name={if is_asleep { icons.sun } else { icons.moon }}/>
          if is_asleep { "Wake it up" } else { "Put it to sleep" }
        </button>
        <small>"Only a gift that’s home can nap."</small>
      </div>
    }
  </section>
}
