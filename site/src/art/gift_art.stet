// A gift's picture, by itself or in its box.
import ../rules/gifts { Gift }
import ./animals { Duckling, Hare, Kitten, Puppy, Tortoise }
import ./parts { ink }
import ./toys { Mouse, Racer, Robot, Teeth, Train }

// A gift's box has this color, and so do the place mat and the wish of the guest who wants it.
pub table color_of(gift: Gift) -> Literal {
  :tortoise => "#4fb368"
  :robot    => "#5b9fe8"
  :duckling => "#f7c928"
  :teeth    => "#f56fa1"
  :kitten   => "#f9923a"
  :mouse    => "#a488e8"
  :puppy    => "#a9744a"
  :train    => "#22b8b1"
  :hare     => "#a9b1c4"
  :racer    => "#ef4f45"
}

pub view Creature(gift: Gift, is_asleep: Bool = false) {
  <g stroke={ink} stroke-width="2.6" stroke-linejoin="round" stroke-linecap="round">
    match gift {
      :tortoise => <Tortoise is_asleep={is_asleep}/>
      :robot => <Robot is_asleep={is_asleep}/>
      :duckling => <Duckling is_asleep={is_asleep}/>
      :teeth => <Teeth is_asleep={is_asleep}/>
      :kitten => <Kitten is_asleep={is_asleep}/>
      :mouse => <Mouse is_asleep={is_asleep}/>
      :puppy => <Puppy is_asleep={is_asleep}/>
      :train => <Train is_asleep={is_asleep}/>
      :hare => <Hare is_asleep={is_asleep}/>
      :racer => <Racer is_asleep={is_asleep}/>
    }
  </g>
}

// The front of an open box, which is drawn over the creature's feet.
pub view OpenBox(gift: Gift) {
  <g stroke={ink} stroke-width="2.6" stroke-linejoin="round" fill={color_of(gift)}>
    <path d="M-38 14 l-14 -7 l-3 9 l17 7Z M38 14 l14 -7 l3 9 l-17 7Z"/>
    <path d="M-38 14 H38 L35 48 H-35Z"/>
    <path d="M-35 32 H35" stroke="white" stroke-width="8" opacity="0.55"/>
  </g>
}

// A toy's number is on a cog, and an animal's is on a plain tag.
pub view NumberTag(gift: Gift, number: Int) {
  if gift.is_toy {
    <circle r="17" fill="none" stroke={ink} stroke-width="8" stroke-dasharray="7 6.35"/>
  }
  <circle
    r="15.5"
    fill={if gift.is_toy { "#ffdf7e" } else { "white" }}
    stroke={ink}
    stroke-width="2.6"
  />
  <text class="number-tag" y="8.5" text-anchor="middle" font-size="24" font-weight="800" fill={ink}>
    "{number}"
  </text>
}

// A gift's picture for use among HTML.
pub view GiftIcon(gift: Gift, ...svg) {
  <svg viewBox="-52 -56 104 100" aria-hidden="true" ...><Creature gift={gift}/></svg>
}
