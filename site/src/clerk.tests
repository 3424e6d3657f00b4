// A plain model of the judge, for tests to compare the game with. The clerk reads the rival's lines
// as they're printed, looks them up in the answer key, and calls none of the game's rules.
import ./disputes/quarrels { Quarrel }
import ./disputes/rulings { AnswerKey, split_preface, without_ending }
import ./rules/answers { Answer }
import ./rules/clauses { Meaning, Point }
import ./rules/disputes { Move, Round }
import ./rules/honors { Honor }
import ./rules/judge { Outcome }

// The subjects of a quarrel's demands, and its drops of oil in a first hearing and in an appeal.
table terms(quarrel: Quarrel) -> (List<Str>, Int, Int) {
  :goat   => (["the goat", "the gate", "the cabbages"], 10, 9)
  :teapot => (["the teapot", "the lid", "your tea"], 12, 9)
  :bell   => (["the bell", "waking you", "your voice"], 13, 9)
  :moon   => (["the moon", "your pond", "the bite", "your wits"], 13, 11)
}

// One of the rival's lines. Its number counts from 1, and counts the heron's lines too.
pub data Entry { number: Int, text: Text, ruling: Meaning? }

pub data Clerk {
  key: AnswerKey,
  round: Round,
  demands: List<Point>,
  oil: Int,
  temper: Int = 0,
  entries: List<Entry> = [],

  // Oldest first. A point that's conceded again moves to the end.
  standing: List<Point> = [],
  spent: List<Point> = [],
}

pub fn Clerk.new(quarrel: Quarrel, round: Round = :first) -> Clerk {
  key = AnswerKey(quarrel, round)
  (subjects, first_oil, appeal_oil) = terms(quarrel)
  oil = if round is :first { first_oil } else { appeal_oil }
  Clerk { demands: subjects.map(subject => key.point_about(subject)), key, round, oil }
}

pub fn Clerk.note(edit self, text: Str) {
  is_cut_off = text.ends_with("—")
  ruling = @key.ruling_on(without_ending(text))
  if ruling is some(:concedes(point) | :retracts(point)) { @standing.retain(it => it != point) }
  if ruling is some(:concedes(point)) { @standing.push(point) }
  @entries.push(Entry { number: 2 * @entries.size + 2, text, ruling })
  @oil -= 1
  @temper = (@temper + if is_cut_off { 1 } else { -2 }).clamp(0, 4)
}

// For a miss, the statement to underline, if it was all spoken, and how many words off the line
// was.
pub data NearMiss { underlined: Text?, words_off: Int }

// Finds the key's concessions that a speech starts with. The swallowed words needn't have commas.
pub fn Clerk.near_miss(self, text: Str, swallowed: [Text]) -> NearMiss? {
  line = without_ending(text)
  if @key.ruling_on(line) is some(:concedes(_)) { return none }

  (preface, speech) = split_preface(plain_words("{line} {swallowed.join(" ")}").join(" "))
  ended = plain_words(line).size - plain_words(preface).size
  var chances = List<(Text, Int)>()
  for statement, ruling in @key.statements {
    if ruling is :concedes(_) and "{speech} ".starts_with("{statement.replace(",", "")} ") {
      chances.push((statement, plain_words(statement).size))
    }
  }

  (best, size) = try chances.min_by(chance => ((chance.1 - ended).abs(), chance.1))
  NearMiss { underlined: if size < ended { best } else { none }, words_off: (size - ended).abs() }
}

fn plain_words(text: Str) -> List<Text> { text.replace(",", "").words().list().map(it => copy it) }

pub fn Clerk.accusations(self) -> List<Entry> {
  @entries.filter(entry => entry.ruling is some(:accuses))
}

pub fn Clerk.keepsakes(self) -> List<Point> { @standing.filter(point => not @demands.has(point)) }

pub fn Clerk.unspent(self) -> List<Point> { @keepsakes().filter(point => not @spent.has(point)) }

// Spends a keepsake, and returns the line that the heron should say.
pub fn Clerk.read_back(edit self) -> Text {
  point = copy @unspent()[0]
  cited = @entries.last_where(entry => entry.ruling == some(:concedes(point))) else never
  statement = split_preface(without_ending(cited.text)).1
  line = "You said yourself, “{statement}”."
  @spent.push(point)
  line
}

pub fn Clerk.move_after(self, answer: Answer) -> Move {
  is_stung = @entries[@entries.size - 1].ruling is some(:concedes(point)) and @demands.has(point)
  match answer {
    :prod => if is_stung { :retract } else if @temper >= 3 { :bluster } else { :argue }
    :flatter => if is_stung { :accuse } else { :digress }
    :read_back => :argue
  }
}

// A plain way to win an appeal, which uses all three answers.
pub fn Clerk.advice(self) -> Answer {
  if not @unspent().is_empty() { return :read_back }
  if @move_after(:prod) is :bluster { :flatter } else { :prod }
}

pub fn Clerk.outcome(self) -> Outcome? {
  if @accusations().size == 2 { return :disgraced }
  if @demands.all(point => @standing.has(point)) { return :won }
  if @oil == 0 { :out_of_oil } else { none }
}

pub fn Clerk.honors(self) -> List<Honor> {
  if @outcome() is not some(:won) { return [] }
  var honors: List<Honor> = [:victory]
  if @unspent().size >= 2 { honors.push(:collector) }
  if @accusations().is_empty() and (@round is :appeal or @oil >= 3) { honors.push(:spotless) }
  honors
}
