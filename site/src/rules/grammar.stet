// Works out what some words mean, from those words alone. Nothing here can see how a speech would
// have gone on.
import ./clauses { Clause, Meaning, words_of }

// A complete statement is any prefaces, then one main clause, then any flourishes and twists.
pub spec fn is_statement(clauses: [Clause]) -> Bool {
  any main in 0..clauses.size {
    clauses[main].role is :main(_)
      and (every i in 0..main { clauses[i].role is :preface })
      and (every i in main + 1..clauses.size { clauses[i].role is :flourish | :twist(_) })
  }
}

// Returns none unless the words are a complete statement.
pub fn understand(phrasebook: [Clause], words: [Text]) -> Meaning? {
  claim if result is some(meaning) {
    parse(phrasebook, words) is some(clauses)
      and words_of(clauses) == words
      and is_statement(clauses)
      and has_last_say(clauses, meaning)
  }

  meaning_of(try parse(phrasebook, words))
}

// Splits the words into whole clauses, and returns none if any words are left over.
pub fn parse(phrasebook: [Clause], words: [Text]) -> List<Clause>? {
  claim if result is some(found) { words_of(found) == words }
  claim if result is some(found) {
    every clause in found { phrasebook.has(clause) }
  }

  // Each is the longest that fits where the one before it ended.
  claim if result is some(found) {
    every i, clause in found {
      words_of(found[..i]).size <= words.size
        and leading_clause(phrasebook, words[words_of(found[..i]).size..]) == clause
    }
  }

  var clauses = List<Clause>(), used = 0
  while used < words.size {
    // The clauses so far spell out exactly the words that have been used.
    invariant 0 <= used <= words.size and words_of(clauses) == words[..used]

    clause = try leading_clause(phrasebook, words[used..])
    used += clause.words.size
    clauses.push(clause)
  }

  clauses
}

// The statement's first `size` words are prefaces, and its main clause comes next.
pub spec fn is_preface_size(phrasebook: [Clause], statement: [Text], size: Int) -> Bool {
  parse(phrasebook, statement) is some(clauses) and any main in 0..clauses.size {
    (every clause in clauses[..main] { clause.role is :preface })
      and clauses[main].role is :main(_)
      and size == words_of(clauses[..main]).size
  }
}

// How many of a line's words are its preface. This reads no further than that, and doesn't go by
// `parse`, since a line that stops inside a later clause has a preface too.
pub fn preface_size(phrasebook: [Clause], words: [Text]) -> Int {
  claim 0 <= result <= words.size
  claim if understand(phrasebook, words) is not none { is_preface_size(phrasebook, words, result) }

  var used = 0
  while leading_clause(phrasebook, words[used..]) is some(clause) and clause.role is :preface {
    // So far, `parse` would have found the same clauses.
    invariant 0 <= used <= words.size
      and if parse(phrasebook, words) is some(clauses) {
        any count in 0..=clauses.size {
          used == words_of(clauses[..count]).size
            and every earlier in clauses[..count] { earlier.role is :preface }
        }
      }

    used += clause.words.size
  }

  used
}

fn leading_clause(phrasebook: [Clause], words: [Text]) -> Clause? {
  phrasebook.filter(clause => is_at_start(clause, words)).max_by(clause => clause.words.size)
}

fn is_at_start(clause: Clause, words: [Text]) -> Bool {
  // The first word alone rules out most of a phrasebook, and is quicker to compare.
  0 < clause.words.size <= words.size
    and words[0] == clause.words[0]
    and words[..clause.words.size] == clause.words
}

// Some clause has this meaning, and only flourishes come after it.
pub spec fn has_last_say(clauses: [Clause], meaning: Meaning) -> Bool {
  any last in 0..clauses.size {
    (clauses[last].role == :main(meaning) or clauses[last].role == :twist(meaning))
      and every i in last + 1..clauses.size { clauses[i].role is :flourish }
  }
}

fn meaning_of(clauses: [Clause]) -> Meaning? {
  claim (result is not none) == is_statement(clauses)
  claim if result is some(meaning) { has_last_say(clauses, meaning) }

  main = try clauses.find_where(clause => clause.role is not :preface)
  if clauses[main].role is not :main(_) { return none }
  if clauses[main + 1..].any(clause => clause.role is :preface | :main(_)) { return none }

  last = try clauses.find_last_where(clause => clause.role is not :flourish)
  match clauses[last].role {
    :main(meaning) | :twist(meaning) => meaning
    else => none
  }
}
