// How long each word hangs in the air.
import ./hearing { Hearing }
import ./rival { temper }

const calm_word_time = 680ms
const percent_faster_per_degree = 7

// The rival's long breath leaves time to read the judge's ruling on the last speech.
pub fn time_to_next_word(hearing: Hearing) -> Duration {
  match (hearing.speaker, hearing.spoken) {
    (:player, 0) => 700ms
    (:player, _) => 200ms
    (:rival, 0) => 1800ms
    (:rival, _) =>
      calm_word_time * (100 - percent_faster_per_degree * temper(hearing.transcript)) / 100
  }
}
