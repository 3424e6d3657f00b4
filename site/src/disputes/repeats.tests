// The rival doesn't repeat a speech while there's another to make.
import ../clerk { Clerk }
import ../rules/answers { Answer }
import ../rules/clauses { join_words }
import ../rules/disputes { Move, Round }
import ../rules/hearing { Hearing }
import ../rules/repeats { heard_speeches }
import ../rules/rival { next_speech }
import ../rules/transcript { Line }
import ./quarrels { Quarrel }
import ./rulings { AnswerKey, split_preface }

// Cuts the rival's next speech once `is_cue` holds of what's been said and what's left, and gives
// the answer, or else prods. Returns all that the rival meant to say, after the preface.
fn cut_and_answer(edit hearing: Hearing, answer: Answer, is_cue: fn(Str, Int) -> Bool) -> Text {
  while hearing.speaker == :player { hearing.advance() }
  speech = next_speech(hearing.dispute, hearing.transcript)
  while not is_cue(join_words(hearing.words_so_far()), speech.size - hearing.spoken) {
    expect hearing.spoken < speech.size
    hearing.advance()
  }

  hearing.interrupt()
  hearing.choose(if hearing.can_choose(answer) { answer } else { :prod })
  split_preface(join_words(speech)).1
}

// Twice over, catches a demand, flatters, and stops the accusation at its cue.
fn two_accusations(quarrel: Quarrel, complaint: Int, is_cue: fn(Str, Int) -> Bool) -> List<Text> {
  (dispute, key) = (quarrel.dispute(:appeal), AnswerKey(quarrel, :appeal))
  var hearing = Hearing(dispute, dispute.complaints[complaint]), accusations = List<Text>()
  for _ in 0..2 {
    _ = cut_and_answer(
      edit hearing,
      :flatter,
      (said, _) => key.ruling_on(said) is some(:concedes(_)),
    )
    accusations.push(cut_and_answer(edit hearing, :prod, is_cue))
  }

  expect accusations.all(speech => key.ruling_on(speech) is some(:accuses))
  accusations
}

test "an accusation that was stopped before its last word isn't the next one too" {
  speeches = two_accusations(each(Quarrel.goat, Quarrel.teapot), each(0..3), (_, left) => left == 1)
  expect speeches[0] != speeches[1]
}

test "an accusation that was stopped as soon as it could be told isn't the next one too" {
  cues = ["On the eve", "The legs", "The one who taught"]
  speeches = two_accusations(:goat, each(0..3), (said, _) => cues.any(cue => said.ends_with(cue)))
  expect speeches[0] != speeches[1]
}

fn starts_with_words(text: Str, start: Str) -> Bool {
  "{text} ".starts_with("{start} ") or text.starts_with("{start},")
}

// A speech is known by its main clause, which is a statement in the key that goes on from no other.
fn main_clauses_in(key: AnswerKey) -> List<Text> {
  all = key.statements.keys()
  all.filter(statement => all.count(start => starts_with_words(statement, start)) == 1)
}

// The speech that a reader would know this line for, if there's just one that it could be.
fn recognize(main_clauses: [Text], line: Str) -> Text? {
  (preface, said) = split_preface(line)
  if preface == "" { return none }
  [only] = main_clauses.filter(it => starts_with_words(it, said) or starts_with_words(said, it))
    else return none
  only
}

test "cut at any word, a speech counts as heard just when a reader could tell which it is" {
  (quarrel, round) = (each(Quarrel.all), each(Round.all))
  (dispute, key) = (quarrel.dispute(round), AnswerKey(quarrel, round))
  (recipes, main_clauses) = (dispute.recipes(), main_clauses_in(key))
  expect main_clauses.size == recipes.size
  prefaces = dispute.phrasebook().filter(clause => clause.role is :preface)
  for at in 0..max(prefaces.size, recipes.size) {
    recipe = recipes[at % recipes.size]
    speech = prefaces[at % prefaces.size].words + recipe.slots.flat_map(slot => slot[0].words)
    for count in 1..=speech.size {
      line = Line { speaker: :rival, words: speech[..count], is_cut_off: count < speech.size }
      heard = heard_speeches(dispute, [line]).map(it => join_words(it.slots[0][0].words))
      expect (line.text(), heard.first())
        == (line.text(), recognize(main_clauses, join_words(line.words)))
    }
  }
}

// The move that a speech makes, and whether the rival may make it now, by the answer key.
fn move_of(main_clause: Str, clerk: Clerk) -> (Move, Bool) {
  for statement, ruling in clerk.key.statements {
    if not starts_with_words(statement, main_clause) or ruling is not :concedes(point) { continue }
    if not clerk.demands.has(point) { return (:digress, true) }
    return (:argue, not clerk.standing.has(point))
  }

  match clerk.key.statements[main_clause] {
    :retracts(point) if clerk.round is :first => (:retract, clerk.standing.has(point))
    :retracts(point) => (:retract, clerk.entries.last()?.ruling == some(:concedes(point)))
    :accuses => (:accuse, true)
    else => (:bluster, true)
  }
}

// The rival is stopped at a concession if the player aims for one, or else this far from the end.
data Turn { aims_to_catch: Bool, words_left: u8, answer: Answer }

test "no speech is heard again while another that suits the move is unheard" (
  quarrel: Quarrel,
  round: Round,
  complaint: u8,
  turns: [Turn; 13],
) {
  dispute = quarrel.dispute(round)
  var hearing = Hearing(dispute, dispute.complaints[Int(complaint) % dispute.complaints.size])
  var clerk = Clerk(quarrel, round), heard = List<Text>()
  main_clauses = main_clauses_in(clerk.key)
  for turn in turns {
    if clerk.outcome() is not none { break }
    speech = cut_and_answer(edit hearing, turn.answer, (said, left) => {
      is_caught = turn.aims_to_catch and clerk.key.ruling_on(said) is some(:concedes(_))
      said != "" and (is_caught or left <= turn.words_left % 12)
    })

    main_clause = main_clauses.first_where(it => starts_with_words(speech, it)) else never
    (move, _) = move_of(main_clause, clerk)
    unheard = main_clauses.filter(it => not heard.has(it) and move_of(it, clerk) == (move, true))
    if heard.has(main_clause) { expect (main_clause, unheard) == (main_clause, []) }

    line = hearing.transcript.last() else never
    if recognize(main_clauses, join_words(line.words)) is some(told) { heard.push(told) }
    clerk.note(line.text())
  }
}
