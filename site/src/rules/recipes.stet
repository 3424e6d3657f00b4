// A recipe is a row of slots, and a speech is built by taking one clause from each.
import random { Rng }
import ./clauses { Clause, Meaning, Point, Role }

pub data Recipe { slots: List<List<Clause>> }
  where not slots.is_empty() and slots.all(slot => not slot.is_empty())

pub fn say(text: Str, take meaning: Meaning) -> Recipe {
  Recipe { slots: [[Clause(text, :main(meaning))]] }
}

pub fn Recipe.flourish(take self, choices: [Str]) -> Recipe { @add_slot(:flourish, choices) }

pub fn Recipe.twist(take self, take meaning: Meaning, choices: [Str]) -> Recipe {
  @add_slot(:twist(meaning), choices)
}

fn Recipe.add_slot(take self, role: Role, choices: [Str]) -> Recipe {
  @slots.push(choices.map(text => Clause(text, role)))
  self
}

// Whether a well-timed interruption can make this speech concede the point.
pub fn Recipe.risks(self, point: Point) -> Bool {
  claim if result {
    every speech: List<Clause> {
      if @can_build(speech) {
        any clause in speech {
          clause.role == :main(:concedes(point)) or clause.role == :twist(:concedes(point))
        }
      }
    }
  }

  meaning = Meaning.concedes(point)
  @slots.any(slot => slot.all(it => it.role == :main(meaning) or it.role == :twist(meaning)))
}

pub fn Recipe.retracts_anything(self) -> Bool {
  @slots.any(slot => slot.any(it => it.role is :main(:retracts(_)) | :twist(:retracts(_))))
}

// Whether the clauses are one from each slot, in order.
pub spec fn Recipe.can_build(self, clauses: [Clause]) -> Bool {
  clauses.size == @slots.size and every i, clause in clauses { @slots[i].has(clause) }
}

pub fn Recipe.build(self, edit rng: Rng) -> List<Clause> {
  claim @can_build(result)

  @slots.map(slot => pick(slot, edit rng))
}

pub fn pick<T: Copy>(choices: [T], edit rng: Rng) -> T {
  rng.choice(choices) else panic("a script has an empty list of choices")
}

// These aren't statements until their very last word, so there's always time to stop one.
pub fn retraction(point: Point) -> Recipe {
  claim result.slots is [[clause]] and clause.role == :main(:retracts(point))

  text = match point.kind {
    :promise => "My foolish promise about {point.subject} is hereby withdrawn"
    :admission => "What I told the judge about {point.subject} was a lie"
    :compliment => "My kind words about {point.subject} were a mistake"
  }

  say(text, :retracts(point))
}
