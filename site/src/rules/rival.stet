// What the rival says next. The rival has no memory but the transcript, and even the dice are
// seeded from its words.
import random { Rng }
import ./answers { answer_in, demand_just_conceded }
import ./clauses { Clause, Point, words_of }
import ./disputes { Dispute, Move }
import ./judge { Record }
import ./prefaces
import ./recipes { Recipe, pick, retraction }
import ./repeats { heard_speeches }
import ./transcript { Line, dice, last_rival_line, rival_turns }

type Aim = argue(Point) | retract(Point) | digress | bluster | accuse

// The dispute has to be open, so that there's oil in the lamp and a demand left to argue about.
pub fn next_speech(dispute: Dispute, transcript: [Line]) -> List<Text> {
  proved require dispute.outcome(transcript) is none
  claim never panics

  // The words are a fitting preface, and then one clause from each slot of a fitting recipe, which
  // doesn't come ahead of one that's unheard.
  claim any preface: Clause {
    is_fitting_preface(preface, dispute, transcript) and any recipe: Recipe {
      is_fitting_recipe(recipe, dispute, transcript)
        and waits_its_turn(recipe, dispute, transcript)
        and any body: List<Clause> {
          recipe.can_build(body) and result == preface.words + words_of(body)
        }
    }
  }

  var rng = dice(transcript)
  recipe = choose_recipe(dispute, transcript, edit rng)
  preface = pick(fitting_prefaces(transcript, dispute.record(transcript)), edit rng)
  body = recipe.build(edit rng)

  // These are the preface, the recipe and the body that the claim says there are.
  prove is_fitting_preface(preface, dispute, transcript)
  prove is_fitting_recipe(recipe, dispute, transcript)
  prove recipe.can_build(body)
  preface.words + body.flat_map(clause => clause.words)
}

fn choose_recipe(dispute: Dispute, transcript: [Line], edit rng: Rng) -> Recipe {
  proved require dispute.outcome(transcript) is none
  claim is_fitting_recipe(result, dispute, transcript)
  claim waits_its_turn(result, dispute, transcript)
  claim never panics

  (record, heard) = (dispute.record(transcript), heard_speeches(dispute, transcript))
  move = next_move(dispute, transcript)
  aim = choose_aim(move, at_issue(move, dispute, transcript), dispute, record, heard, edit rng)
  recipes = recipes_for(dispute, aim)
  prove not recipes.is_empty() by { cases aim }
  prove every candidate in recipes { is_fitting_recipe(candidate, dispute, transcript) } by {
    cases aim
  }

  // The first speech is only ever about the prize, but nothing has been heard by then.
  prove if rival_turns(transcript) == 0 {
    every recipe: Recipe { not heard.has(recipe) }
  }

  prove if rival_turns(transcript) > 0 and are_all_heard(recipes, heard) {
    every other: Recipe {
      if is_fitting_recipe(other, dispute, transcript) { heard.has(other) }
    }
  } by {
    cases aim
  }

  pick(freshest(recipes, recipe => not heard.has(recipe)), edit rng)
}

// However the script and the transcript go, the rival never unsays what doesn't stand.
pub proof fn only_what_stands_is_retracted(
  dispute: Dispute,
  transcript: [Line],
  recipe: Recipe,
  body: [Clause],
) {
  require is_fitting_recipe(recipe, dispute, transcript), recipe.can_build(body)

  claim every clause in body {
    if clause.role is :main(:retracts(point)) | :twist(:retracts(point)) {
      dispute.record(transcript).holds(point)
    }
  }
}

// A preface goes by the rival's last line, and by no earlier one.
spec fn is_fitting_preface(preface: Clause, dispute: Dispute, transcript: [Line]) -> Bool {
  if rival_turns(transcript) == 0 { return prefaces.to_begin.has(preface) }
  any last in 0..transcript.size {
    transcript[last].speaker is :rival
      and (every later in last + 1..transcript.size { transcript[later].speaker is :player })
      and match (dispute.record(transcript).meanings[last], transcript[last].is_cut_off) {
        (some(:concedes(point)), _) => prefaces.after_conceding(point).has(preface)
        (_, true) => prefaces.after_a_cut.has(preface)
        (_, false) => prefaces.after_finishing.has(preface)
      }
  }
}

// The rest makes the move that's planned for this turn, or in an appeal the one that the heron has
// provoked. A rival with nothing to retract argues.
spec fn is_fitting_recipe(recipe: Recipe, dispute: Dispute, transcript: [Line]) -> Bool {
  record = dispute.record(transcript)
  is_any_conceded = any point in dispute.demands { record.holds(point) }
  just_conceded = demand_just_conceded(dispute, transcript)
  move = due_move(dispute, transcript) else return false
  match move {
    :retract if dispute.round() is :appeal =>
      just_conceded is some(point) and record.holds(point) and recipe == retraction(point)
    :retract if is_any_conceded => any point in dispute.demands {
      record.holds(point) and recipe == retraction(point)
    }
    :retract | :argue => dispute.arguments.has(recipe)
      and any point in dispute.demands { not record.holds(point) and recipe.risks(point) }
    :digress => dispute.digressions.has(recipe)
    :bluster => dispute.blusters.has(recipe)
    :accuse => dispute.accusations.has(recipe)
  }
}

// A speech is heard again only once all those that would fit have been heard.
spec fn waits_its_turn(recipe: Recipe, dispute: Dispute, transcript: [Line]) -> Bool {
  heard = heard_speeches(dispute, transcript)
  not heard.has(recipe) or every other: Recipe {
    if is_fitting_recipe(other, dispute, transcript) { heard.has(other) }
  }
}

spec fn due_move(dispute: Dispute, transcript: [Line]) -> Move? {
  match dispute.plan {
    :fixed(moves) => moves.get(rival_turns(transcript))
    :answered(_) => provoked_move(dispute, transcript)
  }
}

fn next_move(dispute: Dispute, transcript: [Line]) -> Move {
  match dispute.plan {
    :fixed(moves) => moves[rival_turns(transcript)]
    :answered(_) => provoked_move(dispute, transcript)
  }
}

// The first speech has no answer to go by, and is an argument.
fn provoked_move(dispute: Dispute, transcript: [Line]) -> Move {
  claim if rival_turns(transcript) == 0 { result is :argue }

  if rival_turns(transcript) > 0
      and answer_in(transcript[transcript.size - 1].words) is some(answer) {
    return answer.provokes(dispute, transcript)
  }

  :argue
}

// The demands that the move may be about.
fn at_issue(move: Move, dispute: Dispute, transcript: [Line]) -> List<Point> {
  if rival_turns(transcript) == 0 { return [dispute.prize()] }
  if move is :retract
      and dispute.round() is :appeal
      and demand_just_conceded(dispute, transcript) is some(point) {
    return [point]
  }

  dispute.demands
}

fn choose_aim(
  move: Move,
  demands: [Point],
  dispute: Dispute,
  record: Record,
  heard: [Recipe],
  edit rng: Rng,
) -> Aim {
  // The rival never takes back what wasn't said, or wastes an argument on what's been conceded.
  claim if result is :retract(point) { record.holds(point) }
  claim if result is :argue(point) { demands.has(point) and not record.holds(point) }

  // The plan is followed, except that there may be nothing to retract.
  spec can_retract = move is :retract and any point in demands { record.holds(point) }
  claim match result {
    :retract(point) => can_retract and demands.has(point)
    :argue(_) => move is :argue | :retract and not can_retract
    :digress => move is :digress
    :bluster => move is :bluster
    :accuse => move is :accuse
  }

  // A demand whose speeches have all been heard is chosen only if that's so of the others too.
  claim if are_all_heard(recipes_for(dispute, result), heard) {
    every point in demands {
      match result {
        :retract(_) if record.holds(point) =>
          are_all_heard(recipes_for(dispute, :retract(point)), heard)
        :argue(_) if not record.holds(point) =>
          are_all_heard(recipes_for(dispute, :argue(point)), heard)
        else => true
      }
    }
  }

  conceded = demands.filter(point => record.holds(point))
  match move {
    :retract if not conceded.is_empty() =>
      :retract(pick(freshest(conceded, point => not heard.has(retraction(point))), edit rng))
    :retract | :argue => {
      open = demands.filter(point => not record.holds(point))
      fresh = freshest(open, point => not are_all_heard(recipes_for(dispute, :argue(point)), heard))
      :argue(pick(fresh, edit rng))
    }
    :digress => :digress
    :bluster => :bluster
    :accuse => :accuse
  }
}

fn recipes_for(dispute: Dispute, aim: Aim) -> List<Recipe> {
  match aim {
    :argue(point) => dispute.arguments.filter(recipe => recipe.risks(point))
    :retract(point) => [retraction(point)]
    :digress => dispute.digressions
    :bluster => dispute.blusters
    :accuse => dispute.accusations
  }
}

// Leaves out the choices that aren't fresh, unless that's all of them.
fn freshest<T: Equal + Copy>(choices: [T], is_fresh: fn(T) -> Bool) -> List<T> {
  claim result.is_empty() == choices.is_empty()
  claim every choice in result {
    choices.has(choice) and (is_fresh(choice) or not choices.any(is_fresh))
  }

  fresh = choices.filter(is_fresh)
  if fresh.is_empty() { choices } else { fresh }
}

fn are_all_heard(recipes: [Recipe], heard: [Recipe]) -> Bool { recipes.all(it => heard.has(it)) }

fn fitting_prefaces(transcript: [Line], record: Record) -> List<Clause> {
  last = last_rival_line(transcript) else return prefaces.to_begin
  if record.meanings[last] is some(:concedes(point)) { return prefaces.after_conceding(point) }
  if transcript[last].is_cut_off { prefaces.after_a_cut } else { prefaces.after_finishing }
}
