// These check the scripts themselves, which the proofs take on trust.
import ../clerk { Clerk, NearMiss }
import ../rules/answers { Answer }
import ../rules/clauses { Clause, Meaning, join_words, split_words }
import ../rules/disputes { Move, Round }
import ../rules/grammar { understand }
import ../rules/hearing { Hearing }
import ../rules/honors { Honor }
import ../rules/misses { Miss, miss_in }
import ../rules/quotations { unspent_keepsakes }
import ../rules/recipes { Recipe }
import ../rules/rival { temper }
import ../rules/transcript { Line }
import ./rulings { AnswerKey, split_reaction, unfinished_entries }

fn every_speech(recipe: Recipe) -> List<List<Clause>> {
  var speeches: List<List<Clause>> = [[]]
  for slot in recipe.slots {
    speeches = speeches.flat_map(start => slot.map(clause => start + [clause]))
  }

  speeches
}

const true_conditions: List<Str> = [
  "when the river runs",
  "if the river runs",
  "when turnips grow",
  "when hens grow",
]

// In mid-clause a speech means nothing, unless it stops on a true condition. That concedes the
// promise which the clause was going to empty.
fn check_every_cut(phrasebook: [Clause], speech: [Clause]) {
  var words = List<Text>(), intended: Meaning? = none
  for clause in speech {
    before = copy intended
    if clause.role is :main(meaning) | :twist(meaning) { intended = meaning }
    for at, word in clause.words {
      words.push(word)
      var expected = if at == clause.words.size - 1 { copy intended } else { none }
      if true_conditions.any(condition => join_words(words).ends_with(condition)) {
        expect before is some(:concedes(point)) and point.kind is :promise
        expect at == clause.words.size - 2 and intended is some(:refuses)
        expected = copy before
      }

      expect (words, understand(phrasebook, words)) == (words, expected)
    }
  }
}

test "cut at any word, every speech means what its script says, or nothing in mid-clause" {
  dispute = each(Quarrel.all).dispute(each(Round.all))
  phrasebook = dispute.phrasebook()
  speeches = dispute.recipes().flat_map(every_speech)
  for preface in phrasebook.filter(clause => clause.role is :preface) {
    for speech in speeches { check_every_cut(phrasebook, [preface] + speech) }
  }
}

test "cut at any word, every speech gets the answer key's ruling, and the key has no others" {
  (quarrel, round) = (each(Quarrel.all), each(Round.all))
  (dispute, key) = (quarrel.dispute(round), AnswerKey(quarrel, round))
  phrasebook = dispute.phrasebook()
  var sayable = Set<Text>()
  for speech in dispute.recipes().flat_map(every_speech) {
    words = speech.flat_map(clause => clause.words)
    for count in 1..=words.size {
      line = join_words(words[..count])
      expect (line, understand(phrasebook, words[..count])) == (line, key.ruling_on(line))
      sayable.add(line)
    }
  }

  expect key.statements.keys().filter(statement => not sayable.has(statement)) == []
}

test "every cut that counts for nothing has been read, and found to concede nothing" {
  var cuts = Set<Text>()
  for (quarrel, round) in Quarrel.all.flat_map(it => [(it, Round.first), (it, Round.appeal)]) {
    (dispute, key) = (quarrel.dispute(round), AnswerKey(quarrel, round))
    phrasebook = dispute.phrasebook()
    for speech in dispute.recipes().flat_map(every_speech) {
      words = speech.flat_map(clause => clause.words)
      for count in 1..=words.size {
        if understand(phrasebook, words[..count]) is not none { continue }
        if key.entry_for_unfinished(join_words(words[..count])) is some(entry) { cuts.add(entry) }
      }
    }
  }

  filed = unfinished_entries()
  expect cuts.keys().filter(entry => not filed.has(entry)) == []
  expect filed.filter(entry => not cuts.has(entry)) == []
}

fn as_noted(miss: Miss?, words: [Text]) -> NearMiss? {
  found = try miss
  underlined = found.concession.map(span => join_words(words[span.from..span.to]))
  NearMiss { underlined, words_off: found.words_off }
}

test "cut at any word, every speech is a miss just when the clerk says, and by as much" {
  (quarrel, round) = (each(Quarrel.all), each(Round.all))
  (dispute, clerk) = (quarrel.dispute(round), Clerk(quarrel, round))
  phrasebook = dispute.phrasebook()
  prefaces = phrasebook.filter(clause => clause.role is :preface)
  for at, body in dispute.recipes().flat_map(every_speech) {
    speech = prefaces[at % prefaces.size].words + body.flat_map(clause => clause.words)
    for count in 1..=speech.size {
      line = "{join_words(speech[..count])}—"
      expect (line, as_noted(miss_in(phrasebook, speech, count), speech[..count]))
        == (line, clerk.near_miss(line, speech[count..]))
    }
  }
}

test "an appeal adds two arguments for each demand, and one of them concedes only late" {
  quarrel = each(Quarrel.all)
  (first, appeal) = (quarrel.dispute(), quarrel.dispute(:appeal))
  added = appeal.arguments.filter(recipe => not first.arguments.has(recipe))
  for point in first.demands {
    openings = added.filter(recipe => recipe.risks(point)).map(recipe => recipe.slots[0][0].role)
    expect openings.size == 2
    expect openings.any(role => role is :main(:refuses | :denies | :insults))
  }
}

test "Farmer Burdock has three accusations, for his appeal alone" {
  expect Round.all.map(round => Quarrel.goat.dispute(round).accusations.size) == [0, 3]
}

test "a compliment that's a whole sentence counts, though the rival meant to go on" {
  words = split_words(each("You are my dearest friend after all", "You are my dearest"))
  expect understand(Quarrel.teapot.dispute().phrasebook(), words) is some(:concedes(_))
}

fn ruling(quarrel: Quarrel, line: Str) -> Meaning? {
  understand(quarrel.dispute().phrasebook(), split_words(line))
}

test "a condition that's cut down to a true one concedes the prize that hangs on it" {
  (quarrel, line) = each(
    (Quarrel.goat, "I will give you my goat when the river runs"),
    (Quarrel.bell, "I shall relinquish my bell when hens grow"),
    (Quarrel.moon, "I will not return the moon any later than tonight , if the river runs"),
  )
  expect ruling(quarrel, line) == some(:concedes(quarrel.dispute().prize()))
}

test "a true condition wins a keepsake too" {
  dispute = Quarrel.teapot.dispute()
  words = split_words("You shall have my pearls when turnips grow")
  record = dispute.record([Line { speaker: :rival, words, is_cut_off: true }])
  expect record.keepsakes(dispute.demands).map(point => (point.kind.name, point.subject[..]))
    == [("promise", "the pearls")]
}

test "a word before a true condition is unfinished, and a word after it is a refusal" {
  expect ruling(:goat, "I will give you my goat when the river") is none
  expect ruling(:goat, "I will give you my goat when the river runs dry") is some(:refuses)
}

test "moons don't lay, and fish don't wear" {
  expect ruling(:goat, "You shall have my goat if the moon lays") is none
  expect ruling(:goat, "You shall have my goat when fish wear") is none
}

test "any presses lead to a verdict, on a transcript of just what was heard" (
  quarrel: Quarrel,
  round: Round,
  waits: List<u8>,
) {
  dispute = quarrel.dispute(round)
  var hearing = Hearing(dispute, dispute.complaints[0]), heard = List<Text>()
  for wait in waits.map(it => Int(it) % 32) + [1000] {
    for step in 0..wait {
      hearing.choose(Answer.all[step % Answer.all.size])
      hearing.advance()
      if hearing.heard().last() is some(word) { heard.push(word) }
    }

    hearing.interrupt()
  }

  expect hearing.outcome is not none
  expect hearing.transcript.flat_map(line => line.words) == heard
}

// Presses at random seldom land on a concession, so most of these aim for one.
type Press = on_cue | on_last_cue | early | late | at_word(u8) | absent

// Returns how many words the rival gets out, given the ruling that each cut would have.
fn words_before(press: Press, cuts: [Meaning?]) -> Int {
  cue = cuts.find_where(it => it is some(:concedes(_))) else 0
  match press {
    :on_cue => cue + 1
    :on_last_cue => (cuts.find_last_where(it => it is some(:concedes(_))) else cuts.size - 1) + 1
    :early => max(cue, 1)
    :late => min(cue + 2, cuts.size)
    :at_word(word) => Int(word) % cuts.size + 1
    :absent => cuts.size
  }
}

// Lets a copy of the hearing run on, to find out what the rival means to say.
fn whole_speech(hearing: Hearing) -> List<Text> {
  var polite = copy hearing
  while polite.speaker == :rival { polite.advance() }
  polite.transcript[hearing.transcript.size].words
}

fn fitting_reactions(clerk: Clerk) -> List<Text> {
  last = clerk.entries.last() else return ["Listen well, bird!", "Hear me, Judge!"]
  if last.ruling is some(:concedes(point)) {
    return ["Never mind", "Wait! Forget", "Enough about"].map(it => "{it} {point.subject}!")
  }

  if last.text.ends_with("!") { return ["And another thing!", "Mark this too!"] }
  ["Let me finish!", "Will you let me finish?", "Now, where was I?"]
}

// Wherever it's cut, a speech neither retracts what doesn't stand nor offers a demand that does.
// The first one offers the prize.
fn check_speech(clerk: Clerk, speech: [Text], cuts: [Meaning?]) {
  expect fitting_reactions(clerk).has(split_reaction(join_words(speech)).0)
  expect cuts.last() is some(some(_))
  if clerk.entries.is_empty() { expect cuts.has(some(:concedes(clerk.demands[0]))) }
  for ruling in cuts {
    if ruling is some(:retracts(point)) { expect clerk.standing.has(point) }
    if ruling is some(:concedes(point)) and clerk.demands.has(point) {
      expect not clerk.standing.has(point)
    }
  }
}

// In an appeal, each speech after the first is the one that the heron's answer called for.
fn check_move(clerk: Clerk, answer: Answer, cuts: [Meaning?]) {
  conceded = cuts.filter_map(it => if it is some(:concedes(point)) { some(point) } else { none })
  made = if conceded.any(point => clerk.demands.has(point)) {
    Move.argue
  } else if not conceded.is_empty() {
    Move.digress
  } else {
    match cuts[cuts.size - 1] {
      some(:retracts(point)) => {
        expect clerk.entries.last()?.ruling == some(:concedes(point))
        Move.retract
      }
      some(:accuses) => Move.accuse
      else => Move.bluster
    }
  }

  expect made == clerk.move_after(answer)
}

fn check_record(clerk: Clerk, hearing: Hearing) {
  (dispute, lines) = (hearing.dispute, hearing.transcript)
  record = dispute.record(lines)
  expect hearing.outcome == clerk.outcome()
  expect record.concessions() == clerk.standing
  expect record.keepsakes(dispute.demands) == clerk.keepsakes()
  expect unspent_keepsakes(dispute, lines) == clerk.unspent()
  expect record.black_marks() == clerk.accusations().size
  expect (dispute.oil_left(lines), temper(lines)) == (clerk.oil, clerk.temper)
  expect Honor.all.filter(honor => honor.is_earned(dispute, lines)) == clerk.honors()
  if lines is [.., before, _, latest] { expect latest.text() != before.text() }
}

test "after every line, the rival and the judge agree with a clerk who reads the transcript" (
  quarrel: Quarrel,
  round: Round,
  opening: u8,
  presses: List<Press>,
  habit: Press,
  answers: [Answer; 11],
) {
  dispute = quarrel.dispute(round)
  var hearing = Hearing(dispute, dispute.complaints[Int(opening) % dispute.complaints.size])
  var clerk = Clerk(quarrel, round), misses: List<NearMiss?> = [none]
  expect dispute.demands == clerk.demands
  loop {
    is_asked = round is :appeal and not clerk.entries.is_empty() and clerk.outcome() is none
    expect hearing.is_waiting == is_asked
    expect hearing.can_choose(:read_back) == (is_asked and not clerk.unspent().is_empty())

    // With nothing to read back, she flatters, which is how keepsakes are got.
    var answer = answers[clerk.entries.size % answers.size]
    if not hearing.can_choose(answer) { answer = :flatter }
    if is_asked {
      expect answer.provokes(dispute, hearing.transcript) == clerk.move_after(answer)
    }

    hearing.choose(answer)

    while hearing.speaker == :player and hearing.outcome is none { hearing.advance() }
    if answer is :read_back {
      expect hearing.transcript.last()?.text() == clerk.read_back()
    }

    check_record(clerk, hearing)
    if hearing.outcome is not none { break }

    speech = whole_speech(hearing)
    cuts = List.filled_by(speech.size, at => clerk.key.ruling_on(join_words(speech[..at + 1])))
    check_speech(clerk, speech, cuts)
    if is_asked { check_move(clerk, answer, cuts) }

    count = words_before(presses.get(clerk.entries.size) else habit, cuts)
    for _ in 0..count { hearing.advance() }
    hearing.interrupt()
    line = join_words(speech[..count]) + if count < speech.size { "—" } else { "!" }
    expect hearing.transcript.last()?.text() == line
    clerk.note(line)
    misses.extend([clerk.near_miss(line, speech[count..]), none])
  }

  for at, line in hearing.transcript {
    expect as_noted(hearing.miss_at(at), line.words) == misses[at]
  }
}
