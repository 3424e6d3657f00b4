// Steers a hearing in the page to a chosen speech. The rival's words follow from the transcript, so
// the interruptions that lead there can be found by rehearsing without the page.
import random
import test_tabs { BrowserTab, css }
import ../disputes/quarrels { Quarrel }
import ../disputes/rulings { split_preface, without_ending }
import ../rules/answers { Answer }
import ../rules/clauses { Clause, join_words }
import ../rules/disputes { Round }
import ../rules/grammar { understand }
import ../rules/hearing { Hearing }
import ../rules/rival { next_speech }
import ./playing { ask_until, choose, hurry_to_verdict, wait_until }
import ./reading { button_to_begin, caption, heron_says, is_rival_speaking }
import ./starting { begin_hearing }

fn first_concession(phrasebook: [Clause], speech: [Text]) -> Int? {
  for count in 1..=speech.size {
    if understand(phrasebook, speech[..count]) is some(:concedes(_)) { return count }
  }

  none
}

// How many words to allow in a speech, and what to answer if the hearing waits for that.
data Step { count: Int, answer: Answer? }

// Returns the steps that lead to a speech that's wanted, and the hearing as that speech begins.
fn rehearse(
  start: Hearing,
  answers: [Answer],
  is_wanted: fn(Hearing, Str) -> Bool,
) -> (List<Step>, Hearing) {
  phrasebook = start.dispute.phrasebook()
  var rng = random.new(1)
  for attempt in 0..20_000 {
    var hearing = copy start, steps = List<Step>()
    loop {
      while hearing.speaker == :player and hearing.outcome is none { hearing.advance() }
      if hearing.outcome is not none { break }
      speech = next_speech(hearing.dispute, hearing.transcript)
      if is_wanted(hearing, join_words(speech)) { return (steps, hearing) }

      // Cuts at random seldom land on a concession, so half of them aim for one.
      var count = 1 + rng.below(speech.size)
      if rng.below(2) == 0 { count = first_concession(phrasebook, speech) else count }

      // An argument seldom comes again once it's been heard, so every other rehearsal stops them
      // all in their prefaces.
      if attempt % 2 == 1
          and first_concession(phrasebook, speech) is some(cut)
          and understand(phrasebook, speech[..cut]) is some(:concedes(point))
          and start.dispute.demands.has(point) {
        count = 1 + rng.below(3)
      }

      for _ in 0..count { hearing.advance() }
      hearing.interrupt()
      answer = if hearing.is_waiting {
        rng.choice(answers.filter(it => hearing.can_choose(it)))
      } else {
        none
      }

      if answer is some(chosen) { hearing.choose(chosen) }
      steps.push(Step { count, answer })
    }
  }

  panic("no rehearsal reached that speech")
}

// Takes a hearing that has just begun, and leaves it untimed, at the first word of a wanted speech.
// The hearing will go on after that speech, even if it's caught.
pub fn steer_to(tab: BrowserTab, quarrel: Quarrel, is_wanted: fn(Str) -> Bool) {
  _ = steer_from(
    tab,
    understudy(tab, quarrel, :first),
    [],
    (hearing, speech) => is_wanted(speech) and will_go_on(hearing),
  )
}

fn will_go_on(hearing: Hearing) -> Bool {
  record = hearing.dispute.record(hearing.transcript)
  hearing.dispute.oil_left(hearing.transcript) > 1
    and hearing.dispute.demands.count(point => not record.holds(point)) > 1
}

// Returns a hearing like the one that has just begun in the page.
pub fn understudy(tab: BrowserTab, quarrel: Quarrel, round: Round) -> Hearing {
  tab.type("Pace", "Untimed")
  wait_until(() => heron_says(tab).ends_with("."))
  Hearing(quarrel.dispute(round), heron_says(tab).strip_suffix(".") else never)
}

// The page has to have the same transcript as `start`, and ends with that of the result. In an
// appeal, the heron keeps to these answers.
pub fn steer_from(
  tab: BrowserTab,
  start: Hearing,
  answers: [Answer],
  is_wanted: fn(Hearing, Str) -> Bool,
) -> Hearing {
  (steps, reached) = rehearse(start, answers, is_wanted)
  for step in steps {
    wait_until(() => is_rival_speaking(tab))
    for _ in 1..step.count { tab.press("n") }
    tab.press("space")
    if step.answer is some(answer) { choose(tab, answer) }
  }

  wait_until(() => is_rival_speaking(tab))
  reached
}

// Takes a hearing that has just begun to its verdict, by way of this line, which `rest` would have
// finished. Returns the selector of the line's row in the transcript.
pub fn play_line(tab: BrowserTab, quarrel: Quarrel, round: Round, line: Str, rest: Str) -> Text {
  said = without_ending(line)
  reached = steer_from(
    tab,
    understudy(tab, quarrel, round),
    [:prod, :flatter],
    (_, speech) => split_preface(speech).1 == "{said}{rest}",
  )
  ask_until(tab, said)
  tab.press(if rest.is_empty() { "n" } else { "space" })
  shown = caption(tab)
  expect split_preface(without_ending(shown)).1 == said and shown.ends_with(line)

  hurry_to_verdict(tab)
  row = ".minutes li:nth-child({reached.transcript.size + 1})"
  expect tab.texts(css("{row} .line")) == [shown]
  row
}

// The heron's complaint is drawn at random, so this begins untimed hearings until it's this one.
pub fn begin_with_complaint(quarrel: Quarrel, round: Round, complaint: Str) -> BrowserTab {
  tab = begin_hearing(quarrel, round, :untimed)
  for _ in 0..50 {
    wait_until(() => heron_says(tab).ends_with("."))
    if heron_says(tab) == "{complaint}." { return tab }
    tab.press("p")
    tab.click("Drop the dispute")
    tab.click(button_to_begin(round))
  }

  panic("she never made that complaint")
}
