import ./art/gift_art { Creature, NumberTag, OpenBox }
import ./rules/gifts { Gift }

view Page() {
  <main>
    <h1>"The Gifts Got Loose"</h1>
    for gift in Gift.all {
      <svg viewBox="-60 -70 120 130" width="240" role="img" aria-label={gift.label}>
        <g transform="translate(0 -12)"><Creature gift={gift}/></g>
        <OpenBox gift={gift}/>
        <g transform="translate(0 34)"><NumberTag gift={gift} number={gift.seats}/></g>
      </svg>
    }
  </main>
}
