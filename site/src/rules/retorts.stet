// The player's puppet answers each speech. Its lines are on the record, but never count.
import ./clauses { Meaning }
import ./disputes { Dispute }
import ./transcript { Line }
import ./wordings { Wordings, is_repeat }

const to_a_promise =
  Wordings(["I accept, with thanks", "How very generous", "Oh, I couldn't. But I shall"])

const to_an_admission =
  Wordings(["I hope the judge caught that", "How brave of you to say so", "Well, well, well"])

const to_a_compliment =
  Wordings(["Why, thank you", "Stop, I am blushing", "I had no idea you felt that way"])

const to_a_retraction = Wordings(["Then you will say it again", "Easy come, easy go"])
const to_an_accusation = Wordings(["That is an outrage", "I can explain, Judge"])
const to_a_refusal = Wordings(["That may be a long wait", "It began so well"])
const to_a_denial = Wordings(["We shall see about that", "A likely story"])
const to_an_insult = Wordings(["Charming as ever", "I have heard worse from frogs"])

const to_a_fragment =
  Wordings(["Pardon me, a fishbone", "Sorry, do go on", "Oh, it has slipped my mind"])

pub fn retort(dispute: Dispute, transcript: [Line]) -> List<Text> {
  proved require not transcript.is_empty()

  // It's an answer to the line that has just ended.
  claim dispute.record(transcript).meanings.last() is some(latest)
    and answers_to(latest).choices.has(result)
  claim not is_repeat(result, transcript)

  answers_to(dispute.record(transcript).meanings[transcript.size - 1]).pick_anew(transcript)
}

fn answers_to(meaning: Meaning?) -> Wordings {
  match meaning {
    some(:concedes(point)) => match point.kind {
      :promise => to_a_promise
      :admission => to_an_admission
      :compliment => to_a_compliment
    }
    some(:retracts(_)) => to_a_retraction
    some(:accuses) => to_an_accusation
    some(:refuses) => to_a_refusal
    some(:denies) => to_a_denial
    some(:insults) => to_an_insult
    none => to_a_fragment
  }
}
