// An aim is a move, with the demand that it's about if it has one.
import ./answers { demand_just_conceded }
import ./clauses { Point }
import ./disputes { Dispute, Move }
import ./judge { Record }
import ./recipes { Recipe, retraction }
import ./transcript { Line, rival_turns }

pub type Aim = argue(Point) | retract(Point) | digress | bluster | accuse

// The demands that the move may be about.
pub fn at_issue(move: Move, dispute: Dispute, transcript: [Line]) -> List<Point> {
  if rival_turns(transcript) == 0 { return [dispute.prize()] }
  if move is :retract
      and dispute.round() is :appeal
      and demand_just_conceded(dispute, transcript) is some(point) {
    return [point]
  }

  dispute.demands
}

// Every way to make the move, given the demands that are at issue.
pub fn aims_for(move: Move, demands: [Point], record: Record) -> List<Aim> {
  // The rival never takes back what wasn't said, or wastes an argument on what's been conceded.
  // The plan is followed, except that there may be nothing to retract.
  spec can_retract = move is :retract and any point in demands { record.holds(point) }
  claim every aim: Aim {
    result.has(aim) == match aim {
      :retract(point) => can_retract and demands.has(point) and record.holds(point)
      :argue(point) => move is :argue | :retract
        and not can_retract
        and demands.has(point)
        and not record.holds(point)
      :digress => move is :digress
      :bluster => move is :bluster
      :accuse => move is :accuse
    }
  }

  conceded = demands.filter(point => record.holds(point))
  match move {
    :retract if not conceded.is_empty() => conceded.map(point => Aim.retract(point))
    :retract | :argue =>
      demands.filter(point => not record.holds(point)).map(point => Aim.argue(point))
    :digress => [:digress]
    :bluster => [:bluster]
    :accuse => [:accuse]
  }
}

pub fn Aim.recipes(self, dispute: Dispute) -> List<Recipe> {
  match self {
    :argue(point) => dispute.arguments.filter(recipe => recipe.risks(point))
    :retract(point) => [retraction(point)]
    :digress => dispute.digressions
    :bluster => dispute.blusters
    :accuse => dispute.accusations
  }
}
