// What the rival says next. The rival has no memory but the transcript, and even the dice are
// seeded from its words.
import random { Rng }
import ./aims { Aim, aims_for, at_issue }
import ./answers { demand_just_conceded }
import ./clauses { Clause, words_of }
import ./disputes { Dispute, Move }
import ./moves { next_move, provoked_move }
import ./prefaces
import ./recipes { Recipe, pick, retraction }
import ./repeats { heard_speeches, unheard_first }
import ./transcript { Line, dice, rival_turns }

// The dispute has to be open, so that there's oil in the lamp and a demand left to argue about.
pub fn next_speech(dispute: Dispute, transcript: [Line]) -> List<Text> {
  proved require dispute.outcome(transcript) is none
  claim never panics

  // The words are a fitting preface, and then one clause from each slot of a fitting recipe, which
  // doesn't come ahead of one that's unheard.
  claim any preface: Clause {
    is_fitting_preface(preface, dispute, transcript) and any recipe: Recipe {
      is_fitting_recipe(recipe, dispute, transcript)
        and waits_its_turn(recipe, dispute, transcript)
        and any body: List<Clause> {
          recipe.can_build(body) and result == preface.words + words_of(body)
        }
    }
  }

  var rng = dice(transcript)
  recipe = choose_recipe(dispute, transcript, edit rng)
  preface = pick(prefaces.for_next_speech(transcript, dispute.record(transcript)), edit rng)
  body = recipe.build(edit rng)

  // These are the preface, the recipe and the body that the claim says there are.
  prove is_fitting_preface(preface, dispute, transcript)
  prove is_fitting_recipe(recipe, dispute, transcript)
  prove recipe.can_build(body)
  preface.words + body.flat_map(clause => clause.words)
}

fn choose_recipe(dispute: Dispute, transcript: [Line], edit rng: Rng) -> Recipe {
  proved require dispute.outcome(transcript) is none
  claim is_fitting_recipe(result, dispute, transcript)
  claim waits_its_turn(result, dispute, transcript)
  claim never panics

  (record, heard) = (dispute.record(transcript), heard_speeches(dispute, transcript))
  move = next_move(dispute, transcript)
  aims = aims_for(move, at_issue(move, dispute, transcript), record)
  proof aims_give_the_speeches_that_fit(dispute, transcript, move, aims)
  groups = unheard_first(aims.map(aim => aim.recipes(dispute)), heard)

  // The dice choose the demand, if the move is about one, and then the speech. One roll more or
  // fewer would change every hearing.
  group = if move is :argue | :retract { pick(groups, edit rng) } else { groups[0] }
  chosen = pick(group, edit rng)
  prove any aim in aims { aim.recipes(dispute).has(chosen) }
  chosen
}

proof fn aims_give_the_speeches_that_fit(
  dispute: Dispute,
  transcript: [Line],
  move: Move,
  aims: [Aim],
) {
  require dispute.outcome(transcript) is none, due_move(dispute, transcript) == move
  require aims == aims_for(move, at_issue(move, dispute, transcript), dispute.record(transcript))

  claim not aims.is_empty()
  claim every aim in aims { not aim.recipes(dispute).is_empty() }
  claim every aim in aims {
    every recipe in aim.recipes(dispute) { is_fitting_recipe(recipe, dispute, transcript) }
  }

  // None is left out, except from the first speech. That's only ever about the prize, but nothing
  // has been heard by then.
  claim every recipe: Recipe {
    if rival_turns(transcript) > 0 and is_fitting_recipe(recipe, dispute, transcript) {
      any aim in aims { aim.recipes(dispute).has(recipe) }
    }
  }

  // This says which aim it is, for each move.
  prove every recipe: Recipe {
    if rival_turns(transcript) > 0 and is_fitting_recipe(recipe, dispute, transcript) {
      match move {
        :argue | :retract => any point in dispute.demands {
          (aims.has(:argue(point)) and Aim.argue(point).recipes(dispute).has(recipe))
            or (aims.has(:retract(point)) and recipe == retraction(point))
        }
        :digress => aims.has(:digress)
        :bluster => aims.has(:bluster)
        :accuse => aims.has(:accuse)
      }
    }
  } by {
    cases move
  }
}

// However the script and the transcript go, the rival never unsays what doesn't stand.
pub proof fn only_what_stands_is_retracted(
  dispute: Dispute,
  transcript: [Line],
  recipe: Recipe,
  body: [Clause],
) {
  require is_fitting_recipe(recipe, dispute, transcript), recipe.can_build(body)

  claim every clause in body {
    if clause.role is :main(:retracts(point)) | :twist(:retracts(point)) {
      dispute.record(transcript).holds(point)
    }
  }
}

// A preface goes by the rival's last line, and by no earlier one.
spec fn is_fitting_preface(preface: Clause, dispute: Dispute, transcript: [Line]) -> Bool {
  if rival_turns(transcript) == 0 { return prefaces.to_begin.has(preface) }
  any last in 0..transcript.size {
    transcript[last].speaker is :rival
      and (every later in last + 1..transcript.size { transcript[later].speaker is :player })
      and match (dispute.record(transcript).meanings[last], transcript[last].is_cut_off) {
        (some(:concedes(point)), _) => prefaces.after_conceding(point).has(preface)
        (_, true) => prefaces.after_a_cut.has(preface)
        (_, false) => prefaces.after_finishing.has(preface)
      }
  }
}

// The rest makes the move that's planned for this turn, or in an appeal the one that the heron has
// provoked. A rival with nothing to retract argues.
spec fn is_fitting_recipe(recipe: Recipe, dispute: Dispute, transcript: [Line]) -> Bool {
  record = dispute.record(transcript)
  is_any_conceded = any point in dispute.demands { record.holds(point) }
  just_conceded = demand_just_conceded(dispute, transcript)
  move = due_move(dispute, transcript) else return false
  match move {
    :retract if dispute.round() is :appeal =>
      just_conceded is some(point) and record.holds(point) and recipe == retraction(point)
    :retract if is_any_conceded => any point in dispute.demands {
      record.holds(point) and recipe == retraction(point)
    }
    :retract | :argue => dispute.arguments.has(recipe)
      and any point in dispute.demands { not record.holds(point) and recipe.risks(point) }
    :digress => dispute.digressions.has(recipe)
    :bluster => dispute.blusters.has(recipe)
    :accuse => dispute.accusations.has(recipe)
  }
}

// A speech is heard again only once all those that would fit have been heard.
spec fn waits_its_turn(recipe: Recipe, dispute: Dispute, transcript: [Line]) -> Bool {
  heard = heard_speeches(dispute, transcript)
  not heard.has(recipe) or every other: Recipe {
    if is_fitting_recipe(other, dispute, transcript) { heard.has(other) }
  }
}

spec fn due_move(dispute: Dispute, transcript: [Line]) -> Move? {
  match dispute.plan {
    :fixed(moves) => moves.get(rival_turns(transcript))
    :answered(_) => provoked_move(dispute, transcript)
  }
}
