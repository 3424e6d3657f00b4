// The puppets' voices and the judge's gong.
import ./disputes/quarrels { Quarrel }
import ./instrument { Instrument }
import ./rules/clauses { Meaning }
import ./rules/hearing { Hearing }
import ./saved

const heron_pitch = 520.0
const clapper_pitch = 1250.0

// Voices keep to a pentatonic scale, so that any sentence makes a tune.
const scale = [1.0, 1.125, 1.25, 1.5, 1.667]

table rival_pitch(quarrel: Quarrel) -> F64 {
  :goat   => 165.0
  :teapot => 330.0
  :bell   => 260.0
  :moon   => 130.0
}

// A browser allows sound only after a click or a key press, so call this from a handler.
pub fn tune_up() {
  if saved.is_muted { return }
  Instrument.tune_up()
}

pub fn toggle_mute() {
  saved.set_muted(not saved.is_muted)
  tune_up()
}

// Plays whatever has just happened: a word, or the end of one of the rival's lines.
pub fn accompany(quarrel: Quarrel, hearing: Hearing) {
  lines = hearing.transcript
  if hearing.words_so_far().last() is some(word) {
    pitch = if hearing.speaker == :rival { rival_pitch(quarrel) } else { heron_pitch }
    play([pitch * scale[word.size % scale.size]], 0.18)
  } else if lines.last() is some(line) and line.speaker == :rival {
    if line.is_cut_off { play([clapper_pitch], 0.06) }
    play(fanfare(hearing.dispute.record(lines).meanings[lines.size - 1]), 1.0)
  }
}

table fanfare(meaning: Meaning?) -> List<F64> {
  some(:concedes(_))                   => [523.0, 659.0, 784.0, 1047.0]
  some(:accuses) or some(:retracts(_)) => [196.0, 185.0, 131.0]
  _                                    => []
}

action play(pitches: List<F64>, seconds: F64) {
  overlap if running

  for pitch in pitches {
    if saved.is_muted { return }
    Instrument.strike(pitch, seconds)
    await sleep(90ms)
  }
}
