import ../disputes/moon
import ../disputes/teapot
import ./clauses { join_words, split_words }

fn rival(text: Str) -> Line {
  Line { speaker: :rival, words: split_words(text), is_cut_off: true }
}

fn heron(text: Str) -> Line {
  Line { speaker: :player, words: split_words(text), is_cut_off: false }
}

fn next_quotation(transcript: [Line]) -> Text? {
  read_back(teapot.appeal, transcript).map(words => join_words(words))
}

test "a quotation leaves out the preface, and nothing else" {
  preface = each("Let me finish!", "Wait! Forget the lid!", "Now, where was I?")
  expect next_quotation([rival("{preface} You shall have my pearls when turnips grow")])
    == "You said yourself, “You shall have my pearls when turnips grow”"
}

test "a quotation has the refusal or the denial that came before the concession" {
  transcript = [rival("Mark this too! My tears are never real except at weddings")]
  expect read_back(moon.appeal, transcript).map(words => join_words(words))
    == "You said yourself, “My tears are never real except at weddings”"
}

test "there's nothing to read back without a keepsake" {
  expect next_quotation([]) is none
  expect next_quotation([rival("I shall give back your teapot"), rival("My tail is")]) is none
  expect next_quotation([heron("My tail is false")]) is none
}

test "a keepsake that's conceded twice is quoted from its later line, and waits its turn there" {
  said: List<Line> = [
    rival("You are my dearest"),
    rival("My tail is false"),
    rival("You are my dearest friend"),
  ]
  expect next_quotation(said) == "You said yourself, “My tail is false”"
  expect next_quotation(said + [heron("You said yourself, “My tail is false”")])
    == "You said yourself, “You are my dearest friend”"
}

test "a spent keepsake still stands, and isn't renewed in the same words or in others" {
  said: List<Line> = [
    rival("You are my dearest"),
    heron("You said yourself, “You are my dearest”"),
    rival(each("You are my dearest", "You are my dearest friend", "A wet sock")),
  ]
  expect next_quotation(said) is none
  expect teapot.appeal.record(said).keepsakes(teapot.appeal.demands).size == 1
}
