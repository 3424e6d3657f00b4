// A dispute is what the player needs to hear, and all that the rival knows how to say.
import ./clauses { Clause, Point }
import ./conditions
import ./judge { Outcome, Record }
import ./prefaces
import ./recipes { Recipe, retraction }
import ./transcript { Line, rival_turns }

// The rival argues about something that the player needs, and digresses about anything else.
pub type Move = argue | digress | bluster | accuse | retract

// In a first hearing the rival's moves are fixed, and the lamp has a drop of oil for each. In an
// appeal they follow from the heron's answers.
pub type Plan = fixed(moves: List<Move>) | answered(drops: Int)

pub type Round = first | appeal

fn Plan.drops(self) -> Int {
  match self {
    :fixed(moves) => moves.size
    :answered(drops) => drops
  }
}

fn Plan.may_accuse(self) -> Bool { self is not :fixed(moves) or moves.has(:accuse) }

pub data Dispute {
  complaints: List<Text>,
  demands: List<Point>,
  arguments: List<Recipe>,
  digressions: List<Recipe>,
  blusters: List<Recipe>,
  accusations: List<Recipe> = [],
  plan: Plan,
}
  // A script that would leave the rival with nothing to say doesn't build.
  where not demands.is_empty() and plan.drops() > 0,
    demands.all(point => arguments.any(recipe => recipe.risks(point))),
    not digressions.is_empty() and not blusters.is_empty(),
    not accusations.is_empty() or not plan.may_accuse(),
    // Nor does one with a retraction of its own, which might undo what was never said.
    not (arguments + digressions + blusters + accusations).any(it => it.retracts_anything())

pub fn Dispute.round(self) -> Round {
  if @plan is :fixed(_) { :first } else { :appeal }
}

pub fn Dispute.full_lamp(self) -> Int { @plan.drops() }

// Every clause that the rival could say, which is all the language that the judge needs.
pub fn Dispute.phrasebook(self) -> List<Clause> {
  body = @recipes().flat_map(recipe => recipe.slots.flat_map(slot => slot))
  var all_prefaces = prefaces.to_begin + prefaces.after_finishing + prefaces.after_a_cut
  for clause in body {
    if clause.role is :main(:concedes(point)) | :twist(:concedes(point)) {
      all_prefaces.append(prefaces.after_conceding(point))
    }
  }

  all_prefaces + body + conditions.come_true
}

pub fn Dispute.recipes(self) -> List<Recipe> {
  @arguments + @digressions + @blusters + @accusations + @demands.map(retraction)
}

pub fn Dispute.record(self, transcript: [Line]) -> Record { Record(@phrasebook(), transcript) }

pub fn Dispute.oil_left(self, transcript: [Line]) -> Int {
  claim result == @full_lamp() - transcript.count(line => line.speaker is :rival)

  @full_lamp() - rival_turns(transcript)
}

pub fn Dispute.outcome(self, transcript: [Line]) -> Outcome? {
  spec record = Record(@phrasebook(), transcript)
  spec is_disgraced = record.meanings.count(it => it is some(:accuses)) >= 2
  spec all_demands_stand = every point in @demands { record.holds(point) }
  claim (result is some(:disgraced)) == is_disgraced
  claim (result is some(:won)) == (all_demands_stand and not is_disgraced)
  claim (result is none)
    == (@oil_left(transcript) > 0 and not all_demands_stand and not is_disgraced)

  @record(transcript).outcome(@demands, @oil_left(transcript))
}

// The first demand is for the thing that stands on the stage.
pub fn Dispute.prize(self) -> Point { @demands[0] }
