// The game's sounds, which are all made by one plucked string.
import browser
import storage
import ./rules/grid { Cell, column_of, columns }
import ./rules/news { News }

// The maqam Hijaz, in semitones above D.
const hijaz = [0, 1, 4, 5, 7, 8, 10, 12]
const low_d = 146.83

live muted = storage.slot("muted", false)
pub live is_muted = @muted.value

// A browser allows sound only after a click or a key press, so this is made for the first note.
var audio: AudioContext? = none

pub fn toggle() {
  @muted.set(not @is_muted)
  wake()
}

// A stitch's note comes from its column, so weaving in plays the unraveling backward, an octave up.
pub fn play(news: News) {
  match news {
    :pulled(cell) => pluck(note_of(cell) + 12, 0.018)
    :woven(cell) => pluck(note_of(cell) + 24, 0.06)
    :brushed(_) => strum([1, 0, -5], 0.03)
    :cut(_) => strum([8, 5, 1, -4, -11], 0.07)
    :freed => strum([19, 24], 0.08)
    :snipped => strum([31, 24], 0.04)
    :mended(_) => strum([12, 16, 19, 24], 0.06)
    :lantern => strum([24, 31, 36], 0.07)
  }
}

pub fn play_landing(is_home: Bool) {
  if is_home { strum([12, 13, 16, 17, 19, 24], 0.11) } else { strum([7, 5, 4, 1, 0], 0.16) }
}

fn note_of(cell: Cell) -> Int { hijaz[column_of(cell) * hijaz.size / columns] }

fn strum(notes: [Int], gap: F64) {
  for index, note in notes { pluck(note, 0.13, delay: F64(index) * gap) }
}

fn pluck(semitones: Int, loudness: F64, delay: F64 = 0.0) {
  if @is_muted { return }
  if @audio is none and window.supports("AudioContext") { @audio = AudioContext() }
  context = @audio else return
  start = context.current_time + delay
  tone = OscillatorNode(context, frequency: low_d * (F64(semitones) / 12.0).exp2(), type: :triangle)
  volume = GainNode(context, gain: 0.0)
  volume.gain.set_value_at_time(0.0, start)
  volume.gain.linear_ramp_to_value_at_time(loudness, start + 0.005)
  volume.gain.exponential_ramp_to_value_at_time(0.0005, start + 0.7)
  tone.connect(volume)
  volume.connect(context.destination)
  tone.start(start)
  tone.stop(start + 0.7)
}

// Some browsers only let sound begin in the handler of the press itself.
pub fn wake() { pluck(12, 0.08) }
