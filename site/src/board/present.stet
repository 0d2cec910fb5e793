// A gift on the table.
import ../art/gift_art { Creature, NumberTag, OpenBox }
import ../art/parts { ink }
import ./poses { Pose }

pub view Present(pose: Pose, is_asleep: Bool) {
  gift = pose.gift
  size = 1.0 + 0.22 * pose.freedom

  <g
    class="present"
    class.asleep={is_asleep}
    class.loose={pose.freedom > 0.0}
    data-gift={gift.name}
    transform="translate({pose.at.text()})"
  >
    <g transform="translate(0 -12) scale({if pose.faces_left { -size } else { size }} {size})">
      if pose.freedom > 0.5 { <Dust/> }
      <g class="creature" style.animation-delay="{-370 * Int(gift)}ms">
        <Creature gift={gift} is_asleep={is_asleep}/>
      </g>
    </g>
    <g opacity={1.0 - pose.freedom} transform="scale({1.0 + 0.5 * pose.freedom})">
      <OpenBox gift={gift}/>
    </g>
    if is_asleep {
      <Blanket/>
    } else {
      <g class="box-number" transform="translate(0 {34.0 + 14.0 * pose.freedom})">
        <NumberTag gift={gift} number={pose.to_go}/>
      </g>
    }
  </g>
}

view Dust() {
  for puff in 0..3 {
    <circle
      class="dust"
      cx="-30"
      cy={26 - 5 * puff}
      r="11"
      style.animation-delay="{-130 * puff}ms"
    />
  }
}

view Blanket() {
  <g stroke={ink} stroke-width="2.6" stroke-linejoin="round">
    <path d="M-44 8 Q0 0 44 8 L46 44 Q23 56 0 48 Q-23 56 -46 44Z" fill="#565fb8"/>
    <path d="M-44 8 Q0 0 44 8 V18 Q0 10 -44 18Z" fill="#e9ecff"/>
    <path d="M2 22 a10 10 0 1 0 8 15 a9 9 0 0 1 -8 -15Z" fill="#ffe27a" stroke="none"/>
    <path
      d="M-28 28 v0.1 M-19 40 v0.1 M22 27 v0.1 M31 38 v0.1"
      stroke="#ffe27a"
      stroke-width="5"
      stroke-linecap="round"
    />
  </g>
  <g
    transform="translate(36 -34)"
    fill="none"
    stroke="#565fb8"
    stroke-width="3.5"
    stroke-linejoin="round"
    stroke-linecap="round"
  >
    <path class="snore" d="M0 0 h9 l-9 10 h9 M12 -20 h13 l-13 14 h13"/>
  </g>
}
