// A burst of paper from the middle of the table.
import ../art/gift_art { color_of }
import ../rules/gifts { Gift }

pub view Confetti() {
  <g aria-hidden="true" pointer-events="none">
    for scrap in 0..70 {
      // Multiplying by numbers that share no factor scatters the scraps evenly.
      <g transform="rotate({scrap * 137}) scale({0.55 + F64(scrap * 7 % 11) * 0.06})">
        <rect
          class="scrap"
          width="24"
          height="12"
          rx="3"
          fill={color_of(Gift.all[scrap % Gift.all.size])}
          style.animation-delay="{scrap * 53 % 600}ms"
        />
      </g>
    }
  </g>
}
