// An answer key for the tests, which owes nothing to the grammar or the scripts' clauses.
//
// rulings/ has every statement that counts in each dispute as a whole sentence, under the ruling
// that a reader would give it. When a script changes, read its new sentences aloud and file them by
// hand, since a key made from the script would check nothing.
//
// An appeal's key is its dispute's, and the statements in rulings/appeals/ too.
//
// rulings/unfinished.txt has the lines that count for nothing, so that those get read too. If one
// is a promise, an admission or a compliment as it stands, make it count or reword its clause.
import ../rules/clauses { Kind, Meaning, Point }
import ../rules/disputes { Round }
import ./quarrels { Quarrel }

const goat_key: Str = embed "rulings/goat.txt"
const teapot_key: Str = embed "rulings/teapot.txt"
const bell_key: Str = embed "rulings/bell.txt"
const moon_key: Str = embed "rulings/moon.txt"
const goat_appeal_key: Str = embed "rulings/appeals/goat.txt"
const teapot_appeal_key: Str = embed "rulings/appeals/teapot.txt"
const bell_appeal_key: Str = embed "rulings/appeals/bell.txt"
const moon_appeal_key: Str = embed "rulings/appeals/moon.txt"
const unfinished_key: Str = embed "rulings/unfinished.txt"

// A line that stops on one of these concedes nothing new, and needn't be filed.
const dangling_words = """
  a an the my your our their its i who what and but or at by for from in of on to with without under
  over about after as than that if when whenever until since while except am are is was were be
  being have has had will shall may could did cannot not never always ever truly simply really
  secretly deliberately hereby very
  """

pub data AnswerKey { statements: Map<Text, Meaning> }

pub fn AnswerKey.new(quarrel: Quarrel, round: Round = :first) -> AnswerKey {
  (first, added) = match quarrel {
    :goat => (goat_key, goat_appeal_key)
    :teapot => (teapot_key, teapot_appeal_key)
    :bell => (bell_key, bell_appeal_key)
    :moon => (moon_key, moon_appeal_key)
  }

  source: Text = if round is :appeal { "{first}\n{added}" } else { first }
  var statements = Map<Text, Meaning>()
  for section in source.split_text("\n\n") {
    lines = section.lines()
    for line in lines[1..] {
      if statements.has(line.trim()) { panic("a statement is in the key twice") }
      statements[line.trim()] = read_heading(lines[0])
    }
  }

  AnswerKey { statements }
}

fn read_heading(heading: Str) -> Meaning {
  match heading.split_text(" | ").list() {
    ["accusation"] => :accuses
    ["refusal"] => :refuses
    ["denial"] => :denies
    ["insult"] => :insults
    [ruling, gist, subject] => {
      name = ruling.strip_prefix("retracted ") else ruling
      point = Point { kind: Kind.from_name(name) else panic("unknown kind"), gist, subject }
      if name == ruling { :concedes(point) } else { :retracts(point) }
    }
    else => panic("unknown heading")
  }
}

// The line is one of the rival's, without the mark that ends it.
pub fn AnswerKey.ruling_on(self, line: Str) -> Meaning? { @statements.get(split_preface(line).1) }

// How a line that counts for nothing is filed, or none if it needn't be. One that goes on from a
// statement is filed as just the words that follow, such as "…when the river".
pub fn AnswerKey.entry_for_unfinished(self, line: Str) -> Text? {
  words = line.replace(",", "").words().list()
  last = words[words.size - 1].lower_ascii()
  if dangling_words.words().list().has(last) { return none }

  match @statements.keys().filter(it => line.starts_with(it)).max_by(it => it.size) {
    some(statement) => "…" + words[statement.words().list().size..].join(" ")
    none => words.join(" ")
  }
}

pub fn unfinished_entries() -> List<Text> {
  unfinished_key.lines().filter_map(line => line.strip_prefix("  ").map(entry => copy entry))
}

pub fn AnswerKey.point_about(self, subject: Str) -> Point {
  for _, ruling in @statements {
    if ruling is :concedes(point) and point.subject == subject { return point }
  }

  panic("nothing in the key has that subject")
}

// A preface ends at the last "!" or "?" of a line that has no ending, and the rest is a statement.
pub fn split_preface(line: Str) -> (Str, Str) {
  end = line.bytes.find_last_where(byte => byte is '!' | '?') else return ("", line)
  (line[..end + 1], line[end + 1..].trim())
}

expect split_preface("Wait! Forget us! I love") == ("Wait! Forget us!", "I love")
expect split_preface("Now, where was I?") == ("Now, where was I?", "")

// One of the rival's lines, less the mark that says whether it was cut off or finished.
pub fn without_ending(line: Str) -> Str {
  line.strip_suffix("—") else line.strip_suffix("!") else panic("a line has no ending")
}

expect without_ending("Wait! Forget us!—") == "Wait! Forget us!"
