// The notes that go with each thing that happens.
import ./board/beats { Step }

// The pitch is in semitones above middle C, and the delay is in seconds.
pub data Note { pitch: Int, delay: F64 = 0.0, is_tinny: Bool = false }

// Any notes of a pentatonic scale sound well together.
const scale = [0, 2, 4, 7, 9, 12, 14, 16, 19, 21]

fn arpeggio(pitches: [Int], gap: F64) -> List<Note> {
  List.filled_by(pitches.size, at => Note { pitch: pitches[at], delay: gap * F64(at) })
}

pub const yawn = arpeggio([0, -5], 0.18)
pub const fanfare = arpeggio([7, 7, 9, 7, 12, 16, 19, 24], 0.12)

pub fn tune_for_pick(seat: Size) -> List<Note> { [Note { pitch: scale[seat] }] }

// A runner climbs the scale if it's going clockwise, and comes down it if not.
pub fn tune_for_step(step: Step) -> List<Note> {
  match step {
    :hand_over(_) => arpeggio([4, 0], 0.25)
    :leap_out => arpeggio([7, 12, 19], 0.05)
    :set_off(_) => []
    :hop(run, hop) => {
      degree = if run.direction == :clockwise { 3 + hop } else { 8 - hop }
      [Note { pitch: scale[degree], is_tinny: run.gift.is_toy }]
    }
    :settle(_) => [Note { pitch: -5 }]
  }
}

pub fn Note.frequency(self) -> F64 { 440.0 * 2.0.pow(F64(@pitch - 9) / 12.0) }

expect Note { pitch: 21 }.frequency() == 880.0
