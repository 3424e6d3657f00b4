// These check the scripts themselves, which the proofs take on trust.
import ../rules/clauses { Clause, Meaning, join_words }
import ../rules/grammar { understand }
import ../rules/hearing { Hearing }
import ../rules/recipes { Recipe }
import ./rulings { AnswerKey }

fn every_speech(recipe: Recipe) -> List<List<Clause>> {
  var speeches: List<List<Clause>> = [[]]
  for slot in recipe.slots {
    speeches = speeches.flat_map(start => slot.map(clause => start + [clause]))
  }

  speeches
}

fn check_every_cut(phrasebook: [Clause], speech: [Clause]) {
  var words = List<Text>(), intended: Meaning? = none
  for clause in speech {
    if clause.role is :main(meaning) | :twist(meaning) { intended = meaning }
    for at, word in clause.words {
      words.push(word)
      expected = if at == clause.words.size - 1 { copy intended } else { none }
      expect (words, understand(phrasebook, words)) == (words, expected)
    }
  }
}

test "cut at any word, every speech means what its script says, or nothing in mid-clause" {
  dispute = each(Quarrel.all).dispute()
  phrasebook = dispute.phrasebook()
  speeches = dispute.recipes().flat_map(every_speech)
  for preface in phrasebook.filter(clause => clause.role is :preface) {
    for speech in speeches { check_every_cut(phrasebook, [preface] + speech) }
  }
}

test "cut at any word, every speech gets the answer key's ruling, and the key has no others" {
  quarrel = each(Quarrel.all)
  (dispute, key) = (quarrel.dispute(), AnswerKey(quarrel))
  phrasebook = dispute.phrasebook()
  var sayable = Set<Text>()
  for speech in dispute.recipes().flat_map(every_speech) {
    words = speech.flat_map(clause => clause.words)
    for count in 1..=words.size {
      line = join_words(words[..count])
      expect (line, understand(phrasebook, words[..count])) == (line, key.ruling_on(line))
      sayable.add(line)
    }
  }

  expect key.statements.keys().filter(statement => not sayable.has(statement)) == []
}

test "any presses lead to a verdict, on a transcript of just what was heard" (
  quarrel: Quarrel,
  waits: List<u8>,
) {
  dispute = quarrel.dispute()
  var hearing = Hearing(dispute, dispute.complaints[0]), heard = List<Text>()
  for wait in waits.map(it => Int(it) % 32) + [1000] {
    for _ in 0..wait {
      hearing.advance()
      if hearing.heard().last() is some(word) { heard.push(word) }
    }

    hearing.interrupt()
  }

  expect hearing.outcome is not none
  expect hearing.transcript.flat_map(line => line.words) == heard
}
