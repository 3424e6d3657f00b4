// In an appeal the player chooses the heron's answers. The transcript doesn't note the choice, so
// the rival has to tell it from her words.
import ./clauses { Point, split_words }
import ./disputes { Dispute, Move }
import ./quotations { is_quotation, read_back }
import ./retorts { is_repeat, pick_anew }
import ./rival { temper }
import ./transcript { Line }

pub table Answer | label: Str {
  prod           | "Prod"
  flatter        | "Flatter"
  read_back      | "Read back"
}

const prods: List<List<Text>> = [
  split_words("You do not mean a word of it"),
  split_words("Go on, if you have the nerve"),
  split_words("My eggs argue better than that"),
  split_words("I dare you to keep talking"),
]

const flatteries: List<List<Text>> = [
  split_words("You do look well by lamplight"),
  split_words("I could listen to you all night"),
  split_words("So much wisdom in so small a head"),
  split_words("What a voice, and so much of it"),
]

// Returns none if there's nothing to read back.
pub fn Answer.words(self, dispute: Dispute, transcript: [Line]) -> List<Text>? {
  claim if result is some(words) {
    answer_in(words) == self and not is_repeat(words, transcript)
  }

  match self {
    :prod => pick_anew(prods, transcript)
    :flatter => pick_anew(flatteries, transcript)
    :read_back => read_back(dispute, transcript)
  }
}

// Returns none for a line that's no answer, such as her opening complaint.
pub fn answer_in(words: [Text]) -> Answer? {
  if is_quotation(words) { return :read_back }
  if prods.any(prod => prod == words) { return :prod }
  if flatteries.any(flattery => flattery == words) { :flatter } else { none }
}

// What the rival will do next, if this is the answer to the rival's last line.
pub fn Answer.provokes(self, dispute: Dispute, transcript: [Line]) -> Move {
  response(self, demand_just_conceded(dispute, transcript) is not none, temper(transcript))
}

table response(answer: Answer, has_conceded_a_demand: Bool, heat: Int) -> Move {
  :prod      | true  | _   => :retract
  :prod      | false | 3.. => :bluster
  :prod      | false | _   => :argue
  :flatter   | true  | _   => :accuse
  :flatter   | false | _   => :digress
  :read_back | _     | _   => :argue
}

pub fn demand_just_conceded(dispute: Dispute, transcript: [Line]) -> Point? {
  last = try transcript.find_last_where(line => line.speaker == :rival)
  some(:concedes(point)) = dispute.record(transcript).meanings[last] else return none
  if dispute.demands.has(point) { point } else { none }
}
