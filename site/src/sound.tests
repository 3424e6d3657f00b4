// These listen to the page, through an instrument that makes no noise.
import test_tabs { BrowserTab, css, wait }
import ./disputes/rulings { AnswerKey }
import ./helpers/playing { ask_until, wait_until }
import ./helpers/reading { caption, is_over, is_rival_speaking }
import ./helpers/starting { begin_hearing }

type Mime {}

Mime is Instrument {
  fn tune_up(self) {}
  fn strike(self, _pitch: F64, _seconds: F64) {}
}

with test_tabs, Instrument = Mime {}

const clapper: List<F64> = [1250.0]
const rising_fanfare: List<F64> = [523.0, 659.0, 784.0, 1047.0]
const falling_fanfare: List<F64> = [196.0, 185.0, 131.0]

fn notes_during(steps: fn()) -> List<F64> {
  before = Instrument.strike.calls.size
  steps()
  Instrument.strike.calls[before..].map(call => call.args.pitch)
}

// Half a second is long enough for a fanfare, and too short for the heron to answer.
fn notes_for(tab: BrowserTab, key: Str) -> List<F64> {
  notes_during(() => {
    tab.press(key)
    wait(500ms)
  })
}

test "a muted page plays nothing for a word, a cut or a concession, until it's unmuted" {
  tab = begin_hearing(:goat, pace: :untimed, is_muted: false)
  expect not notes_during(() => wait_until(() => is_rival_speaking(tab))).is_empty()
  expect notes_during(() => {
    tab.click("Mute")
    ask_until(tab, "my goat")
    tab.press("space")
    expect tab.count(css(".ruling.good")) == 1
    wait_until(() => is_rival_speaking(tab))
    tab.press("space")
    wait_until(() => is_rival_speaking(tab))
    tab.click("Mute")
  }) == []

  expect notes_for(tab, "n").size == 1
}

test "muting in the middle of a fanfare leaves out the rest of its notes" {
  tab = begin_hearing(:goat, pace: :untimed, is_muted: false)
  wait_until(() => is_rival_speaking(tab))
  ask_until(tab, "my goat")
  notes = notes_during(() => {
    tab.press("space")
    wait(130ms)
    tab.click("Mute")
    wait(1s)
  })

  expect notes == clapper + rising_fanfare[..2]
}

test "a finished refusal has no fanfare, and a concession after it has the rising one" {
  tab = begin_hearing(:goat, pace: :untimed, is_muted: false)
  wait_until(() => is_rival_speaking(tab))
  ask_until(tab, "my goat")
  var notes = List<F64>()
  while is_rival_speaking(tab) { notes = notes_for(tab, "n") }
  expect tab.texts(css(".bench b")) == ["Refusal"] and notes == []

  wait_until(() => is_rival_speaking(tab))
  key = AnswerKey(:goat)
  while key.ruling_on(caption(tab)) is none { tab.press("n") }
  expect notes_for(tab, "space") == clapper + rising_fanfare
}

test "each word has one note, and each line ends on the fanfare of its own ruling" {
  set_time_limit(120s)
  tab = begin_hearing(:bell, pace: :untimed, is_muted: false)
  key = AnswerKey(:bell)
  var rulings = Set<Text>()
  loop {
    wait_until(() => is_rival_speaking(tab) or is_over(tab))
    if is_over(tab) { break }

    var notes = List<F64>()
    while is_rival_speaking(tab) {
      is_cue = key.ruling_on(caption(tab)) is some(:concedes(_))
      notes = notes_for(tab, if is_cue { "space" } else { "n" })
      if is_rival_speaking(tab) { expect notes.size == 1 }
    }

    ruling = tab.texts(css(".bench b"))[0]
    var expected: List<F64> = if caption(tab).ends_with("—") { clapper } else { [] }
    if ruling is "Promise" | "Admission" | "Compliment" { expected += rising_fanfare }
    if ruling is "Accusation" | "Taken back" { expected += falling_fanfare }
    expect (ruling, notes) == (ruling, expected)
    rulings.add(ruling)
  }

  expect ["Promise", "Accusation", "Taken back", "Insult"].all(it => rulings.has(it))
}
