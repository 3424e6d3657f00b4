// Each honor is a star. They go only to a winner, and like the verdict come from the transcript.
import ./disputes { Dispute, Round }
import ./quotations { unspent_keepsakes }
import ./transcript { Line }

pub type Honor = victory | collector | spotless

pub fn honor_label(dispute: Dispute, honor: Honor) -> Str {
  wording(dispute.round(), honor, not dispute.accusations.is_empty())
}

table wording(round: Round, honor: Honor, has_black_marks: Bool) -> Str {
  :first  | :victory   | _     => "Win the dispute"
  :first  | :collector | _     => "Win with two keepsakes"
  :first  | :spotless  | false => "Win with three drops of oil left"
  :first  | :spotless  | true  => "Win with no black mark, and three drops of oil left"
  :appeal | :victory   | _     => "Win the appeal"
  :appeal | :collector | _     => "Win with two unspent keepsakes"
  :appeal | :spotless  | _     => "Win with no black mark"
}

pub fn Honor.is_earned(self, dispute: Dispute, lines: [Line]) -> Bool {
  spec is_won = dispute.outcome(lines) is some(:won)
  spec meanings = dispute.record(lines).meanings
  claim result
    == (is_won and match (dispute.round(), self) {
      (_, :victory) => true
      (:first, :collector) => dispute.record(lines).keepsakes(dispute.demands).size >= 2
      (:first, :spotless) => dispute.oil_left(lines) >= 3 and not meanings.has(some(:accuses))
      (:appeal, :collector) => unspent_keepsakes(dispute, lines).size >= 2
      (:appeal, :spotless) => not meanings.has(some(:accuses))
    })

  if dispute.outcome(lines) is not some(:won) { return false }
  record = dispute.record(lines)
  is_appeal = dispute.round() is :appeal
  match self {
    :victory => true
    :collector if is_appeal => unspent_keepsakes(dispute, lines).size >= 2
    :collector => record.keepsakes(dispute.demands).size >= 2
    :spotless => record.black_marks() == 0 and (is_appeal or dispute.oil_left(lines) >= 3)
  }
}

pub fn stars_earned(dispute: Dispute, lines: [Line]) -> Int {
  // Every winner gets a star, and nobody else does.
  claim if dispute.outcome(lines) is some(:won) { 1 <= result <= 3 } else { result == 0 }
  claim never panics

  Honor.all.count(honor => honor.is_earned(dispute, lines))
}
