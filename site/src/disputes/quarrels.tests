// These check the scripts themselves, which the proofs take on trust.
import ../clerk { Clerk }
import ../helpers/noting { as_noted }
import ../rules/clauses { Clause, Meaning, join_words, split_words }
import ../rules/disputes { Round }
import ../rules/grammar { understand }
import ../rules/misses { miss_in }
import ../rules/recipes { Recipe }
import ../rules/transcript { Line }
import ./rulings { AnswerKey, unfinished_entries }

fn every_speech(recipe: Recipe) -> List<List<Clause>> {
  var speeches: List<List<Clause>> = [[]]
  for slot in recipe.slots {
    speeches = speeches.flat_map(start => slot.map(clause => start + [clause]))
  }

  speeches
}

const true_conditions: List<Str> = [
  "when the river runs",
  "if the river runs",
  "when turnips grow",
  "when hens grow",
]

// In mid-clause a speech means nothing, unless it stops on a true condition. That concedes the
// promise which the clause was going to empty.
fn check_every_cut(phrasebook: [Clause], speech: [Clause]) {
  var words = List<Text>(), intended: Meaning? = none
  for clause in speech {
    before = copy intended
    if clause.role is :main(meaning) | :twist(meaning) { intended = meaning }
    for at, word in clause.words {
      words.push(word)
      var expected = if at == clause.words.size - 1 { copy intended } else { none }
      if true_conditions.any(condition => join_words(words).ends_with(condition)) {
        expect before is some(:concedes(point)) and point.kind is :promise
        expect at == clause.words.size - 2 and intended is some(:refuses)
        expected = copy before
      }

      expect (words, understand(phrasebook, words)) == (words, expected)
    }
  }
}

test "cut at any word, every speech means what its script says, or nothing in mid-clause" {
  dispute = each(Quarrel.all).dispute(each(Round.all))
  phrasebook = dispute.phrasebook()
  speeches = dispute.recipes().flat_map(every_speech)
  for preface in phrasebook.filter(clause => clause.role is :preface) {
    for speech in speeches { check_every_cut(phrasebook, [preface] + speech) }
  }
}

test "cut at any word, every speech gets the answer key's ruling, and the key has no others" {
  (quarrel, round) = (each(Quarrel.all), each(Round.all))
  (dispute, key) = (quarrel.dispute(round), AnswerKey(quarrel, round))
  phrasebook = dispute.phrasebook()
  var sayable = Set<Text>()
  for speech in dispute.recipes().flat_map(every_speech) {
    words = speech.flat_map(clause => clause.words)
    for count in 1..=words.size {
      line = join_words(words[..count])
      expect (line, understand(phrasebook, words[..count])) == (line, key.ruling_on(line))
      sayable.add(line)
    }
  }

  expect key.statements.keys().filter(statement => not sayable.has(statement)) == []
}

test "every cut that counts for nothing has been read, and found to concede nothing" {
  var cuts = Set<Text>()
  for (quarrel, round) in Quarrel.all.flat_map(it => [(it, Round.first), (it, Round.appeal)]) {
    (dispute, key) = (quarrel.dispute(round), AnswerKey(quarrel, round))
    phrasebook = dispute.phrasebook()
    for speech in dispute.recipes().flat_map(every_speech) {
      words = speech.flat_map(clause => clause.words)
      for count in 1..=words.size {
        if understand(phrasebook, words[..count]) is not none { continue }
        if key.entry_for_unfinished(join_words(words[..count])) is some(entry) { cuts.add(entry) }
      }
    }
  }

  filed = unfinished_entries()
  expect cuts.keys().filter(entry => not filed.has(entry)) == []
  expect filed.filter(entry => not cuts.has(entry)) == []
}

test "cut at any word, every speech is a miss just when the clerk says, and by as much" {
  (quarrel, round) = (each(Quarrel.all), each(Round.all))
  (dispute, clerk) = (quarrel.dispute(round), Clerk(quarrel, round))
  phrasebook = dispute.phrasebook()
  prefaces = phrasebook.filter(clause => clause.role is :preface)
  for at, body in dispute.recipes().flat_map(every_speech) {
    speech = prefaces[at % prefaces.size].words + body.flat_map(clause => clause.words)
    for count in 1..=speech.size {
      line = "{join_words(speech[..count])}—"
      expect (line, as_noted(miss_in(phrasebook, speech, count), speech[..count]))
        == (line, clerk.near_miss(line, speech[count..]))
    }
  }
}

test "an appeal adds two arguments for each demand, and one of them concedes only late" {
  quarrel = each(Quarrel.all)
  (first, appeal) = (quarrel.dispute(), quarrel.dispute(:appeal))
  added = appeal.arguments.filter(recipe => not first.arguments.has(recipe))
  for point in first.demands {
    main_roles = added.filter(recipe => recipe.risks(point)).map(recipe => recipe.slots[0][0].role)
    expect main_roles.size == 2
    expect main_roles.any(role => role is :main(:refuses | :denies | :insults))
  }
}

test "Farmer Burdock has three accusations, for his appeal alone" {
  expect Round.all.map(round => Quarrel.goat.dispute(round).accusations.size) == [0, 3]
}

test "a compliment that's a whole sentence counts, though the rival meant to go on" {
  words = split_words(each("You are my dearest friend after all", "You are my dearest"))
  expect understand(Quarrel.teapot.dispute().phrasebook(), words) is some(:concedes(_))
}

fn ruling(quarrel: Quarrel, line: Str) -> Meaning? {
  understand(quarrel.dispute().phrasebook(), split_words(line))
}

test "a condition that's cut down to a true one concedes the prize that hangs on it" {
  (quarrel, line) = each(
    (Quarrel.goat, "I will give you my goat when the river runs"),
    (Quarrel.bell, "I shall relinquish my bell when hens grow"),
    (Quarrel.moon, "I will not return the moon any later than tonight , if the river runs"),
  )
  expect ruling(quarrel, line) == some(:concedes(quarrel.dispute().prize()))
}

test "a true condition wins a keepsake too" {
  dispute = Quarrel.teapot.dispute()
  words = split_words("You shall have my pearls when turnips grow")
  record = dispute.record([Line { speaker: :rival, words, is_cut_off: true }])
  expect record.keepsakes(dispute.demands).map(point => (point.kind.name, point.subject[..]))
    == [("promise", "the pearls")]
}

test "a word before a true condition is unfinished, and a word after it is a refusal" {
  expect ruling(:goat, "I will give you my goat when the river") is none
  expect ruling(:goat, "I will give you my goat when the river runs dry") is some(:refuses)
}

test "moons don't lay, and fish don't wear" {
  expect ruling(:goat, "You shall have my goat if the moon lays") is none
  expect ruling(:goat, "You shall have my goat when fish wear") is none
}
