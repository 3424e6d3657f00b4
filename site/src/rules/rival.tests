import ../disputes/goat
import ./clauses { join_words, split_words }

fn cut(text: Str) -> Line {
  Line { speaker: :rival, words: split_words(text), is_cut_off: true }
}

fn finished(text: Str) -> Line { Line { ..cut(text), is_cut_off: false } }

// The player's remark is only there to shake the dice.
fn reply(dispute: Dispute, said: [Line], remark: Text) -> Text {
  shake = Line { speaker: :player, words: [remark], is_cut_off: false }
  join_words(next_speech(dispute, said + [shake]))
}

fn opens_with(speech: Str, choices: [Str]) -> Bool { choices.any(it => speech.starts_with(it)) }

test "the rival regrets a promise only if it was made" (remark: Text) {
  regrets = ["Never mind the goat!", "Wait! Forget the goat!", "Enough about the goat!"]
  expect opens_with(reply(goat.dispute, [cut("You shall have my goat")], remark), regrets)

  protests = ["Let me finish!", "Will you let me finish?", "Now, where was I?"]
  expect opens_with(reply(goat.dispute, [cut("You shall have my")], remark), protests)

  refusal = finished("You shall have my goat when fish wear boots")
  expect opens_with(reply(goat.dispute, [refusal], remark), [
    "And another thing!", "Mark this too!",
  ])
}

test "the rival regrets the concession that was just made, and only once" (remark: Text) {
  said = [cut("You shall have my goat"), cut("I am a fool"), cut("I opened your gate")]
  regrets = ["Never mind the gate!", "Wait! Forget the gate!", "Enough about the gate!"]
  expect opens_with(reply(goat.dispute, said, remark), regrets)
  expect not reply(goat.dispute, said + [cut("You are")], remark).contains("the gate!")
}

test "the rival argues about the one demand that's left" (remark: Text) {
  said = [cut("You shall have my goat"), cut("Your cabbages are magnificent")]
  expect reply(goat.dispute, said, remark).contains("opened your gate")
}

test "the rival takes back a promise only if it was made" (remark: Text) {
  dispute = Dispute { ..goat.dispute, plan: :fixed([:argue, :retract]) }
  expect reply(dispute, [cut("You shall have my goat")], remark)
    .ends_with("the goat is hereby withdrawn")
  expect not reply(dispute, [cut("You shall have my")], remark).contains("withdrawn")
}

test "the rival takes back what was conceded, even if that isn't the prize" (remark: Text) {
  dispute = Dispute { ..goat.dispute, plan: :fixed([:argue, :retract]) }
  expect reply(dispute, [cut("I opened your gate")], remark).ends_with("about the gate was a lie")
}

test "the rival doesn't make the same digression twice" (remark: Text) {
  expect not reply(goat.dispute, [cut("I am a fool for")], remark).contains("I am a fool")
}

fn replies_to(said: [Line]) -> Set<Text> {
  Set.of(List.filled_by(300, shake => reply(goat.dispute, said, "{shake}")))
}

test "the rival may choose any of the speeches that fit" {
  // There are two prefaces, and two ways to offer the goat, each with five twists.
  expect replies_to([]).size == 2 * 2 * 5

  // There are three prefaces, and four digressions with eleven twists among them.
  expect replies_to([cut("You shall")]).size == 3 * 11
}
