// Plays notes, unless the player has asked for quiet.
import browser
import storage
import ./tunes { Note }

const note_seconds = 0.28

live muted_slot = storage.slot("gifts-got-loose.muted", false)

pub live is_muted = @muted_slot.value

// A browser allows sound only after a click or a key press, so this is made for the first note.
var audio: AudioContext? = none

pub fn toggle_muted() { @muted_slot.set(not @is_muted) }

pub fn play(notes: [Note]) {
  if @is_muted { return }

  for note in notes { Speaker.play(note) }
}

// This is a port so that a test can listen to the page.
pub port Speaker {
  play(note: Note)
}

pub data BrowserSpeaker {}

pub BrowserSpeaker is Speaker {
  fn play(self, note: Note) {
    if sound.audio is none and window.supports("AudioContext") { sound.audio = AudioContext() }
    if sound.audio is some(context) { strike(context, note) }
  }
}

fn strike(context: AudioContext, note: Note) {
  start = context.current_time + note.delay
  tone = OscillatorNode(
    context,
    frequency: note.frequency(),
    type: if note.is_tinny { :square } else { :triangle },
  )
  volume = GainNode(context)

  // A square wave sounds much louder than a triangle of the same height.
  volume.gain.set_value_at_time(if note.is_tinny { 0.04 } else { 0.15 }, start)
  volume.gain.exponential_ramp_to_value_at_time(0.001, start + note_seconds)
  tone.connect(volume)
  volume.connect(context.destination)
  tone.start(start)
  tone.stop(start + note_seconds)
}
