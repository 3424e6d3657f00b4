// Clauses are the pieces that speeches are built from, and each has a known meaning.

pub type Kind = promise | admission | compliment

// Something that the rival can be held to. Its gist follows the rival's name, as in "left your gate
// open", and its subject is what the rival calls it afterward, as in "the gate".
pub data Point { kind: Kind, gist: Text, subject: Text }

pub type Meaning = concedes(Point) | retracts(Point) | accuses | refuses | denies | insults

// A preface, such as "Let me finish!", states nothing. A main clause is a statement by itself. A
// flourish, such as "this very day", leaves that statement's meaning alone, and a twist, such as
// "when the river runs dry", replaces it.
pub type Role = preface | main(Meaning) | flourish | twist(Meaning)

pub data Clause { words: List<Text>, role: Role }

pub fn Clause.new(text: Str, take role: Role) -> Clause {
  Clause { words: split_words(text), role }
}

pub spec fn words_of(clauses: [Clause]) -> [Text] { clauses.flat_map(clause => clause.words) }

// A comma that opens a clause stays with the word after it. On the word before, it would give away
// that more is coming, and be left dangling by an interruption.
pub fn split_words(text: Str) -> List<Text> {
  var words = List<Text>(), comma = ""
  for word in text.split(' ') {
    if word != "," { words.push("{comma}{word}") }
    comma = if word == "," { ", " } else { "" }
  }

  words
}

// A word as it's written at this position in a line, with the space before it if it takes one.
pub fn spaced(word: Str, position: Int) -> Text {
  if position == 0 or word.starts_with(",") { word } else { " {word}" }
}

pub fn join_words(words: [Text]) -> Text {
  var text = ""
  for position, word in words { text.add(spaced(word, position)) }
  text
}

expect split_words(", says nobody") == [", says", "nobody"]
expect join_words(split_words("I did it") + split_words(", says nobody")) == "I did it, says nobody"
