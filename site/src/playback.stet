// Plays an exchange out on the table. The exchange has already been made, so this can be stopped at
// any moment and nothing is lost.
import ./board/beats { Beat, beats_of }
import ./rules/seating { Exchange, Seating }
import ./sound
import ./tunes { tune_for_step }

pub data Scene { before: Seating, exchange: Exchange, beat: Beat }

pub helper playback() {
  pub var scene: Scene? = none

  // How much of the scene's beat has been played, from 0 to 1.
  pub var fraction = 0.0

  pub action show(before: Seating, exchange: Exchange) {
    restart if running

    if Window.matches_media("(prefers-reduced-motion: reduce)") { return }
    var last_frame: F64? = none
    for beat in beats_of(before.gifts, exchange) {
      @scene = Scene { before, exchange, beat }
      @fraction = 0.0
      sound.play(tune_for_step(beat.step))
      while @fraction < 1.0 {
        now = await Window.next_frame()
        @fraction = min(@fraction + (now - (last_frame else now)) / beat.milliseconds(), 1.0)
        last_frame = now
      }
    }

    @scene = none
  }

  pub fn skip() {
    show.stop()
    @scene = none
  }
}
