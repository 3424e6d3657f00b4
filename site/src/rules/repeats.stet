// Which of the rival's speeches have been heard, going only by the transcript. Speeches that differ
// only in their flourishes and twists count as one, so each is a recipe.
import ./disputes { Dispute }
import ./grammar { preface_size }
import ./recipes { Recipe }
import ./transcript { Line }

// A speech has been heard once enough of it was spoken to tell it from all the rival's others.
pub fn heard_speeches(dispute: Dispute, transcript: [Line]) -> List<Recipe> {
  claim every recipe: Recipe {
    result.has(recipe) == any line in transcript {
      said = line.words[preface_size(dispute.phrasebook(), line.words)..]
      line.speaker == :rival
        and dispute.recipes().has(recipe)
        and every other in dispute.recipes() { could_be(other, said) == (other == recipe) }
    }
  }

  (phrasebook, recipes) = (dispute.phrasebook(), dispute.recipes())
  transcript
    .filter(line => line.speaker == :rival)
    .filter_map(line => only_match(recipes, line.words[preface_size(phrasebook, line.words)..]))
}

// Leaves out the speeches that have been heard, and any group that this empties. If they've all
// been heard, any of them may come again.
pub fn unheard_first(groups: [List<Recipe>], heard: [Recipe]) -> List<List<Recipe>> {
  claim result.is_empty() == groups.is_empty()
  claim if groups.all(group => not group.is_empty()) { result.all(group => not group.is_empty()) }
  claim every kept in result {
    every recipe in kept {
      (any group in groups { group.has(recipe) })
        and (not heard.has(recipe) or every group in groups {
          every other in group { heard.has(other) }
        })
    }
  }

  unheard = groups
    .map(group => group.filter(recipe => not heard.has(recipe)))
    .filter(group => not group.is_empty())
  if unheard.is_empty() { groups } else { unheard }
}

fn only_match(recipes: [Recipe], said: [Text]) -> Recipe? {
  found = try recipes.first_where(recipe => could_be(recipe, said))
  if recipes.all(other => other == found or not could_be(other, said)) { found } else { none }
}

// Whether the words agree with the recipe's main clause, as far as they both go.
fn could_be(recipe: Recipe, said: [Text]) -> Bool {
  recipe.slots[0].any(clause => {
    shared = min(said.size, clause.words.size)
    said[..shared] == clause.words[..shared]
  })
}
