// In an appeal the player chooses the heron's answers. The transcript doesn't note the choice, so
// the rival has to tell it from her words.
import ./clauses { Point }
import ./disputes { Dispute, Move }
import ./quotations { is_quotation, read_back }
import ./temper { temper }
import ./transcript { Line, last_rival_line }
import ./wordings { Wordings, is_repeat }

pub table Answer | label: Str {
  prod           | "Prod"
  flatter        | "Flatter"
  read_back      | "Read back"
}

const prods = Wordings([
  "You do not mean a word of it",
  "Go on, if you have the nerve",
  "My eggs argue better than that",
  "I dare you to keep talking",
])

const flatteries = Wordings([
  "You do look well by lamplight",
  "I could listen to you all night",
  "So much wisdom in so small a head",
  "What a voice, and so much of it",
])

// The build works this out, for the proof that the rival hears the answer that was chosen.
const are_told_apart: Bool = prods.choices.all(words => not is_quotation(words))
  and flatteries.choices.all(words => not is_quotation(words) and not prods.choices.has(words))

// Returns none if there's nothing to read back.
pub fn Answer.words(self, dispute: Dispute, transcript: [Line]) -> List<Text>? {
  claim if result is some(words) {
    answer_in(words) == self and not is_repeat(words, transcript)
  }

  prove are_told_apart
  match self {
    :prod => prods.pick_anew(transcript)
    :flatter => flatteries.pick_anew(transcript)
    :read_back => read_back(dispute, transcript)
  }
}

// Returns none for a line that's no answer, such as her complaint.
pub fn answer_in(words: [Text]) -> Answer? {
  if is_quotation(words) { return :read_back }
  if prods.choices.has(words) { return :prod }
  if flatteries.choices.has(words) { :flatter } else { none }
}

// What the rival will do next, if this is the answer to the rival's last line.
pub fn Answer.provokes(self, dispute: Dispute, transcript: [Line]) -> Move {
  spec is_stung = demand_just_conceded(dispute, transcript) is not none
  claim (result is :retract) == (self is :prod and is_stung)
  claim (result is :bluster) == (self is :prod and not is_stung and temper(transcript) >= 3)
  claim (result is :accuse) == (self is :flatter and is_stung)
  claim (result is :digress) == (self is :flatter and not is_stung)

  // A keepsake is never spent for nothing.
  claim if self is :read_back { result is :argue }

  response(self, demand_just_conceded(dispute, transcript) is not none, temper(transcript))
}

table response(answer: Answer, has_conceded_a_demand: Bool, heat: Int) -> Move {
  :prod      | true  | _   => :retract
  :prod      | false | 3.. => :bluster
  :prod      | false | _   => :argue
  :flatter   | true  | _   => :accuse
  :flatter   | false | _   => :digress
  :read_back | _     | _   => :argue
}

pub fn demand_just_conceded(dispute: Dispute, transcript: [Line]) -> Point? {
  claim every point: Point {
    (result == point)
      == (dispute.demands.has(point) and any last in 0..transcript.size {
        transcript[last].speaker is :rival
          and dispute.record(transcript).meanings[last] == some(:concedes(point))
          and every later in last + 1..transcript.size { transcript[later].speaker is :player }
      })
  }

  last = try last_rival_line(transcript)
  some(:concedes(point)) = dispute.record(transcript).meanings[last] else return none
  if dispute.demands.has(point) { point } else { none }
}
