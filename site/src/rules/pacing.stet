// How long each word hangs in the air.
import json { Json }
import ./hearing { Hearing }
import ./temper { temper }

const percent_faster_per_degree = 7

pub table Pace | label: Str | calm_word_time: Duration? {
  untimed      | "Untimed"  | none
  gentle       | "Gentle"   | 1000ms
  lively       | "Lively"   | 680ms
  furious      | "Furious"  | 450ms
}

Pace is Json

// Returns none if the player has to ask for the word.
pub fn time_to_next_word(hearing: Hearing, pace: Pace) -> Duration? {
  percent = 100 - percent_faster_per_degree * temper(hearing.transcript)
  match (hearing.speaker, hearing.spoken) {
    (:player, 0) => 700ms
    (:player, _) => 200ms
    (:rival, 0) => 1800ms  // This leaves time to read the ruling on the last speech.
    (:rival, _) => pace.calm_word_time.map(time => time * percent / 100)
  }
}
