// Which move the rival's next speech makes.
import ./answers { answer_in }
import ./disputes { Dispute, Move }
import ./transcript { Line, rival_turns }

pub fn next_move(dispute: Dispute, transcript: [Line]) -> Move {
  proved require dispute.oil_left(transcript) > 0

  match dispute.plan {
    :fixed(moves) => moves[rival_turns(transcript)]
    :answered(_) => provoked_move(dispute, transcript)
  }
}

// The first speech has no answer to go by, and is an argument.
pub fn provoked_move(dispute: Dispute, transcript: [Line]) -> Move {
  claim if rival_turns(transcript) == 0 { result is :argue }

  if rival_turns(transcript) > 0
      and answer_in(transcript[transcript.size - 1].words) is some(answer) {
    return answer.provokes(dispute, transcript)
  }

  :argue
}
