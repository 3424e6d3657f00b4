// Whole hearings are played in the page, and all that it shows is compared with the clerk's notes.
// These also run the rules as JavaScript, which the proofs and the plain tests don't.
import test_tabs { BrowserTab, css, wait }
import ../clerk { Clerk, Entry, NearMiss }
import ../disputes/quarrels { Quarrel }
import ../disputes/rulings { split_preface, without_ending }
import ../helpers/playing { wait_until }
import ../helpers/reading {
  button_for, caption, heron_says, is_over, is_prize_with_heron, is_rival_speaking, is_waiting,
}
import ../helpers/starting { begin_hearing }
import ../rules/answers { Answer }
import ../rules/clauses { Point }
import ../rules/disputes { Round }
import ../rules/honors { honor_label }
import ../rules/judge { Outcome }

with test_tabs

// A hasty player cuts in on the first word, and a trusting one on any concession. A wary one also
// stops whatever can't lead to a concession.
type Style = silent | hasty | trusting | wary

fn Style.presses_at(self, clerk: Clerk, words: Str) -> Bool {
  if self is :silent { return false }
  if self is :hasty or clerk.key.ruling_on(words) is some(:concedes(_)) { return true }
  start = split_preface(words).1
  self is :wary
    and clerk.key.statements.any((statement, _) => statement.starts_with(start))
    and not clerk.key.statements.any(
      (statement, ruling) => statement.starts_with(start) and ruling is :concedes(_)
    )
}

// Asks for each word in turn, and returns the line that the transcript should get.
fn hear_line(tab: BrowserTab, clerk: Clerk, style: Style) -> Text {
  var words = ""
  while is_rival_speaking(tab) {
    expect caption(tab).starts_with(words) and caption(tab) != words
    expect tab.texts(css(".bench, .swallowed, .retort")) == [""]
    expect tab.count(css(".player .listening")) == 1
    words = caption(tab)
    tab.press(if style.presses_at(clerk, words) { "space" } else { "n" })
  }

  words + if tab.count(css(".swallowed s")) > 0 { "—" } else { "!" }
}

table heading(point: Point) -> Str {
  Point { kind: :promise, .. }    => "Promise"
  Point { kind: :admission, .. }  => "Admission"
  Point { kind: :compliment, .. } => "Compliment"
}

fn printed_ruling(entry: Entry, rival: Str) -> Text {
  match entry.ruling {
    some(:concedes(point)) => "{heading(point)} {rival} {point.gist}."
    some(:retracts(point)) => "Taken back The {point.kind.name} no longer stands."
    some(:accuses) => "Accusation A black mark against you."
    some(:refuses) => "Refusal That is to say, never."
    some(:denies) => "Denial Nothing is admitted."
    some(:insults) => "Insult Rude, but legal."
    none => "Unfinished It counts for nothing."
  }
}

// Whether the line and the words that fall from it make up a statement. Those lose their commas.
fn is_whole_speech(clerk: Clerk, line: Str, swallowed: [Text]) -> Bool {
  speech = "{without_ending(line)} {swallowed.join(" ")}".trim().replace(",", "")
  clerk.key.statements.keys().any(it => it.replace(",", "") == split_preface(speech).1)
}

// The heron's pose and the rival's, as they take a line that has just ended.
fn poses_after(entry: Entry) -> (Str, Str) {
  if entry.ruling is some(:concedes(_)) { return ("proud", "aghast") }
  if entry.ruling is some(:accuses | :retracts(_)) { return ("slumped", "proud") }
  if entry.text.ends_with("—") { ("talking", "choked") } else { ("listening", "proud") }
}

fn check_court(tab: BrowserTab, clerk: Clerk, rival: Str) {
  latest = clerk.entries[clerk.entries.size - 1]
  held = clerk.demands.filter(point => clerk.standing.has(point))
  expect caption(tab) == latest.text
  expect is_whole_speech(clerk, latest.text, tab.texts(css(".swallowed s")))
  expect tab.texts(css(".bench")) == [printed_ruling(latest, rival)]
  expect tab.count(css("u, .miss")) == 0
  expect tab.texts(css(".demands .held")) == held.map(point => "{heading(point)} …{point.gist}")
  expect tab.texts(css(".keepsakes li")) == clerk.keepsakes()
    .map(point => "…{point.gist}" + if clerk.spent.has(point) { " Spent" } else { "" })
  if clerk.round is :appeal {
    expect tab.texts(css(".unspent")) == ["{clerk.unspent().size} unspent"]
  }

  expect is_prize_with_heron(tab) == held.has(clerk.demands[0])
  expect ["oil", "temper", "marks"].map(gauge => tab.count(css(".{gauge} .lit")))
    == [clerk.oil, clerk.temper, clerk.accusations().size]

  (heron_pose, rival_pose) = poses_after(latest)
  expect tab.count(css(".player .{heron_pose}, .rival .{rival_pose}")) == 2
}

// Returns the heron's line as the cloth last showed it. Her final one gives way to the verdict
// before it gets its period. All the while, the rival's caption has his last line and nothing else.
fn hear_heron(tab: BrowserTab, clerk: Clerk) -> Text {
  var shown = ""
  wait_until(() => {
    if is_rival_speaking(tab) or is_over(tab) { return true }
    expect caption(tab) == (clerk.entries.last()?.text else "")
    words = heron_says(tab)
    expect words.starts_with(shown)
    shown = words
    false
  })

  if is_over(tab) { "{shown}." } else { shown }
}

fn check_transcript(tab: BrowserTab, clerk: Clerk, rival: Str, heron_lines: [Text]) {
  var script: List<(Text, Text)> = [("Widow Wimble", heron_lines[0])]
  for turn, entry in clerk.entries {
    script.extend([(rival, entry.text), ("Widow Wimble", heron_lines[turn + 1])])
  }

  expect tab.texts(css(".minutes .line")) == script.map(((_, line)) => line)
  expect tab.texts(css(".minutes .speaker"))
    == List.filled_by(script.size, at => "{at + 1}. {script[at].0}")
  expect tab.texts(css(".by-rival .ruling")) == clerk.entries.map(it => printed_ruling(it, rival))
  expect tab.count(css(".by-player .ruling")) == 0
  tab.click("Copy")
  expect tab.copied() == script.map(((name, line)) => "{name}: {line}").join("\n")
}

// There's one of these for each of the rival's lines.
fn check_misses(tab: BrowserTab, misses: [NearMiss?]) {
  for turn, miss in misses {
    row = ".minutes li:nth-child({2 * turn + 2})"
    expect tab.texts(css("{row} .line u")) == [miss?.underlined].filter_map(it => it)
    expect tab.texts(css("{row} .ruling + .miss")) == match miss?.words_off {
      none => List<Text>()
      some(1) => ["Missed by 1 word"]
      some(count) => ["Missed by {count} words"]
    }
  }

  expect tab.count(css(":is(u, .miss)")) == tab.count(css(".by-rival :is(u, .miss)"))
}

fn citing(entry: Entry) -> Text { "Line {entry.number}: {entry.text}" }

fn check_reasons(tab: BrowserTab, clerk: Clerk, rival: Str) {
  var reasons = List<Text>(), citations = List<Text>()
  for point in clerk.demands + clerk.keepsakes() {
    mention = clerk.entries.last_where(
      entry => entry.ruling is some(:concedes(said) | :retracts(said)) and said == point
    )
    if mention is some(entry) { citations.push(citing(entry)) }
    reasons.push(
      if mention is none {
        "I heard no {point.kind.name} about {point.subject}."
      } else if clerk.standing.has(point) {
        "{rival} {point.gist}."
      } else {
        "The {point.kind.name} about {point.subject} was taken back."
      }
    )
  }

  accusations = clerk.accusations()
  expect tab.texts(css(".findings b")) == reasons + accusations.map(_ => "You stand accused.")
  expect tab.texts(css(".findings p")) == citations + accusations.map(citing)
  expect tab.count(css(".findings .upheld")) == clerk.standing.size
  expect tab.texts(css(".findings li:has(.spent) b"))
    == clerk.keepsakes().filter(it => clerk.spent.has(it)).map(it => "{rival} {it.gist}.")
}

fn check_decree(tab: BrowserTab, outcome: Outcome, rival: Str) {
  (winner, loser) = if outcome is :won { ("player", "rival") } else { ("rival", "player") }
  expect tab.count(css(".{winner} .proud, .{loser} .slumped")) == 2
  expect is_prize_with_heron(tab) == (outcome is :won)
  expect tab.texts(css(".decree, .pronouncement")) == match outcome {
    :won => [
      "The judge finds for you!",
      "“I can't know what was meant. I know only what was said.”",
    ]
    :disgraced => [
      "The judge finds for {rival}.",
      "“Twice you were accused, Widow Wimble, and twice you let it stand.”",
    ]
    :out_of_oil => [
      "The judge finds for {rival}.",
      "“The lamp is out, and I haven't heard enough.”",
    ]
  }
}

fn play_and_check(quarrel: Quarrel, style: Style, round: Round = :first) -> Clerk {
  tab = begin_hearing(quarrel, round, :untimed)
  var clerk = Clerk(quarrel, round), misses = List<NearMiss?>()
  var heron_lines: List<Text> = [hear_heron(tab, clerk)]
  while clerk.outcome() is none {
    clerk.note(hear_line(tab, clerk, style))
    check_court(tab, clerk, quarrel.rival)
    misses.push(clerk.near_miss(caption(tab), tab.texts(css(".swallowed s"))))
    expect is_waiting(tab) == (round is :appeal and clerk.outcome() is none)
    answer: Answer? = if is_waiting(tab) { clerk.advice() } else { none }
    if answer is some(chosen) {
      wait(500ms)
      tab.click(button_for(chosen))
    }

    heron_lines.push(hear_heron(tab, clerk))
    if answer is some(:read_back) { expect heron_lines.last() == clerk.read_back() }
  }

  outcome = clerk.outcome() else never
  check_decree(tab, outcome, quarrel.rival)
  check_reasons(tab, clerk, quarrel.rival)
  check_transcript(tab, clerk, quarrel.rival, heron_lines)
  check_misses(tab, misses)
  expect tab.texts(css(".honors .earned"))
    == clerk.honors().map(honor => copy honor_label(quarrel.dispute(round), honor))
  expect tab.is_visible("Next dispute") == (outcome is :won and quarrel is not :moon)
  expect tab.is_visible("Hear the appeal") == (outcome is :won and round is :first)
  tab.click("All disputes")
  expect tab.texts(css(".demands li")) == clerk.demands.map(it => "{heading(it)} …{it.gist}")

  // A page that plays appeals starts with a star for each first hearing.
  (stars, others) = if round is :first { ("[aria-selected=true]", 0) } else { (".appeal-offer", 4) }
  expect tab.count(css("{stars} .earned")) == clerk.honors().size
  expect tab.count(css(".earned")) == clerk.honors().size + others
  clerk
}

test "a wary player wins each dispute, and every screen agrees with the clerk" {
  set_time_limit(120s)
  expect play_and_check(each(Quarrel.all), :wary).outcome() is some(:won)
}

test "a player who lets two accusations finish is disgraced, and every screen agrees" {
  set_time_limit(120s)
  expect play_and_check(:teapot, :trusting).outcome() is some(:disgraced)
}

test "a player who never interrupts, or always does, runs out of oil, and every screen agrees" {
  set_time_limit(120s)
  expect play_and_check(:goat, each(Style.silent, :hasty)).outcome() is some(:out_of_oil)
}

test "a player who lets a retraction finish loses that point, and every screen agrees" {
  set_time_limit(120s)
  clerk = play_and_check(each(Quarrel.bell, :moon), :trusting)
  expect clerk.entries.any(entry => entry.ruling is some(:retracts(_)))
}

test "a wary player who takes the clerk's advice wins each appeal, and every screen agrees" {
  set_time_limit(120s)
  clerk = play_and_check(each(Quarrel.all), :wary, round: :appeal)
  expect clerk.outcome() is some(:won) and not clerk.spent.is_empty()
}

test "a player who never interrupts an appeal runs out of oil, and every screen agrees" {
  set_time_limit(120s)
  expect play_and_check(:goat, :silent, round: :appeal).outcome() is some(:out_of_oil)
}
