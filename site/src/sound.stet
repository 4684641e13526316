// The game's beeps, and Mute. The cheese has a note for each phase, so its waxing can be heard.
import browser
import json
import storage
import ./rules/merging { merged }
import ./rules/phase { Phase }
import ./rules/position { Position }
import ./saving

const seconds_a_note = 0.09

live slot = storage.slot("sound", true)
live saved = saving.saver(@slot, "sound", true, json.try_decode<Bool>, merged<Bool>)

pub live is_on = @saved.value

pub fn toggle() {
  was_on = @is_on
  @saved.change(it => it = not was_on)
}

// A browser allows sound only after a click or a key press, so this is made for the first note.
var audio: AudioContext? = none

// Notes are counted in semitones from the A below middle C.
table note_of(phase: Phase) -> Int {
  :new_moon        => -5
  :waxing_crescent => 0
  :waxing_gibbous  => 7
  :full            => 12
  :waning_gibbous  => 5
  :waning_crescent => -2
}

pub fn announce(position: Position) {
  match position.outcome() {
    :chasing => play([note_of(position.cheese.phase)])
    :caught => play([12, 16, 19, 24, 28])
    :chaser_fell | :cheese_fell => play([7, 3, 0, -6, -12])
  }
}

fn play(notes: [Int]) {
  if @audio is none and window.supports("AudioContext") { @audio = AudioContext() }
  context = @audio else return
  for i, note in notes {
    beep(context, note, context.current_time + F64(i) * seconds_a_note)
  }
}

fn beep(context: AudioContext, note: Int, start: F64) {
  end = start + 3.0 * seconds_a_note
  tone = OscillatorNode(context, frequency: 220.0 * 2.0.pow(F64(note) / 12.0), type: :triangle)
  volume = GainNode(context)
  volume.gain.set_value_at_time(0.1, start)
  volume.gain.exponential_ramp_to_value_at_time(0.001, end)
  tone.connect(volume)
  volume.connect(context.destination)
  tone.start(start)
  tone.stop(end)
}
