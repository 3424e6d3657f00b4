// Each honor is a star. They go only to a winner, and like the verdict come from the transcript.
import ./disputes { Dispute }
import ./transcript { Line }

pub table Honor | label: Str {
  victory       | "Win the dispute"
  collector     | "Win with two keepsakes"
  spotless      | "Win with no black mark, and three drops of oil left"
}

pub fn Honor.is_earned(self, dispute: Dispute, lines: [Line]) -> Bool {
  spec is_won = dispute.outcome(lines) is some(:won)
  spec meanings = dispute.record(lines).meanings
  claim result
    == (is_won and match self {
      :victory => true
      :collector => dispute.record(lines).keepsakes(dispute.demands).size >= 2
      :spotless => dispute.oil_left(lines) >= 3 and not meanings.has(some(:accuses))
    })

  if dispute.outcome(lines) is not some(:won) { return false }
  record = dispute.record(lines)
  match self {
    :victory => true
    :collector => record.keepsakes(dispute.demands).size >= 2
    :spotless => record.black_marks() == 0 and dispute.oil_left(lines) >= 3
  }
}

pub fn stars_earned(dispute: Dispute, lines: [Line]) -> Int {
  // Every winner gets a star, and nobody else does.
  claim if dispute.outcome(lines) is some(:won) { 1 <= result <= 3 } else { result == 0 }
  claim never panics

  Honor.all.count(honor => honor.is_earned(dispute, lines))
}
