import ../disputes/teapot
import ./clauses { join_words, split_words }

// The complaint is only there to shake the dice.
fn answer(complaint: Text, speech: Str) -> Text {
  transcript = [
    Line { speaker: :player, words: [complaint], is_cut_off: false },
    Line { speaker: :rival, words: split_words("You are a genius"), is_cut_off: true },
    Line { speaker: :player, words: split_words("Why, thank you"), is_cut_off: false },
    Line { speaker: :rival, words: split_words(speech), is_cut_off: true },
  ]
  join_words(retort(teapot.dispute, transcript))
}

test "the heron has her own answers to each kind of line, and answers the latest" {
  (speech, fitting) = each(
    ("You shall have my pearls", "How very generous"),
    ("My tail is false", "How brave of you to say so"),
    ("You are my dearest friend", "Stop, I am blushing"),
    ("My kind words about your tea were a mistake", "Easy come, easy go"),
    ("You are a genius at robbery", "That is an outrage"),
    ("You shall have my pearls when fish wear boots", "It began so well"),
    ("My tail is false in some fairy tale", "A likely story"),
    ("That hat belongs on a scarecrow", "Charming as ever"),
    ("You shall have my", "Sorry, do go on"),
  )
  expect List.filled_by(20, shake => answer("{shake}", speech)).has(fitting)
}

test "the heron doesn't give the same answer to two insults running" (complaint: Text) {
  insult = Line {
    speaker: :rival,
    words: split_words("That hat belongs on a scarecrow"),
    is_cut_off: true,
  }

  transcript = [
    Line { speaker: :player, words: [complaint], is_cut_off: false },
    insult,
    Line { speaker: :player, words: split_words("Charming as ever"), is_cut_off: false },
    insult,
  ]
  expect join_words(retort(teapot.dispute, transcript)) == "I have heard worse from frogs"
}
