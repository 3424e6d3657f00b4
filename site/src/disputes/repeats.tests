// The rival doesn't repeat a speech while there's another to make.
import ../rules/answers { Answer }
import ../rules/clauses { join_words }
import ../rules/hearing { Hearing }
import ../rules/rival { next_speech }
import ./quarrels { Quarrel }
import ./rulings { AnswerKey, split_reaction }

// Cuts the rival's next speech once `is_cue` holds of what's been said and what's left, and gives
// the answer. Returns all that the rival meant to say, after the exclamation.
fn cut_and_answer(edit hearing: Hearing, answer: Answer, is_cue: fn(Str, Int) -> Bool) -> Text {
  while hearing.speaker == :player { hearing.advance() }
  speech = next_speech(hearing.dispute, hearing.transcript)
  while not is_cue(join_words(hearing.heard()), speech.size - hearing.spoken) {
    expect hearing.spoken < speech.size
    hearing.advance()
  }

  hearing.interrupt()
  hearing.choose(answer)
  split_reaction(join_words(speech)).1
}

// Twice over, catches a demand, flatters, and stops the accusation at its cue.
fn two_accusations(quarrel: Quarrel, opening: Int, is_cue: fn(Str, Int) -> Bool) -> List<Text> {
  (dispute, key) = (quarrel.dispute(:appeal), AnswerKey(quarrel, :appeal))
  var hearing = Hearing(dispute, dispute.complaints[opening]), accusations = List<Text>()
  for _ in 0..2 {
    _ = cut_and_answer(
      edit hearing,
      :flatter,
      (said, _) => key.ruling_on(said) is some(:concedes(_)),
    )
    accusations.push(cut_and_answer(edit hearing, :prod, is_cue))
  }

  expect accusations.all(speech => key.ruling_on(speech) is some(:accuses))
  accusations
}

test "an accusation that was stopped before its last word isn't the next one too" {
  speeches = two_accusations(each(Quarrel.goat, Quarrel.teapot), each(0..3), (_, left) => left == 1)
  expect speeches[0] != speeches[1]
}

test "an accusation that was stopped as soon as it could be told isn't the next one too" {
  cues = ["On the eve", "The legs", "The one who taught"]
  speeches = two_accusations(:goat, each(0..3), (said, _) => cues.any(cue => said.ends_with(cue)))
  expect speeches[0] != speeches[1]
}
