// Three stars, of which some are lit.
import ../rules/party { Stars }

const star = "M12 2.5l2.9 6 6.6.9-4.8 4.6 1.2 6.6-5.9-3.2-5.9 3.2 1.2-6.6-4.8-4.6 6.6-.9z"

pub view StarRow(stars: Stars, ...svg) {
  <svg
    viewBox="0 0 72 24"
    role="img"
    aria-label="{stars} of 3 stars"
    stroke-width="1.4"
    stroke-linejoin="round"
    ...
  >
    for at in 0..3 {
      <path d={star} transform="translate({24 * at} 0)" class.lit={at < stars}/>
    }
  </svg>
}
