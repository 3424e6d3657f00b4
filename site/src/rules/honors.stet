// Each honor is a star. They go only to a winner, and like the verdict come from the transcript.
import ./disputes { Dispute }
import ./transcript { Line }

pub table Honor | label: Str {
  victory       | "Win the dispute"
  collector     | "Win with two keepsakes"
  spotless      | "Win with no black mark, and three drops of oil left"
}

pub fn Honor.is_earned(self, dispute: Dispute, lines: [Line]) -> Bool {
  if dispute.outcome(lines) is not some(:won) { return false }
  record = dispute.record(lines)
  match self {
    :victory => true
    :collector => record.keepsakes(dispute.demands).size >= 2
    :spotless => record.black_marks() == 0 and dispute.oil_left(lines) >= 3
  }
}

pub fn stars_earned(dispute: Dispute, lines: [Line]) -> Int {
  Honor.all.count(honor => honor.is_earned(dispute, lines))
}
