// Plays a hearing as a person does, by reading the screen and pressing.
import test_tabs { BrowserTab, css, wait }
import ../disputes/quarrels { Quarrel }
import ../disputes/rulings { AnswerKey }
import ../rules/answers { Answer }
import ./reading { button_for, caption, heron_says, is_over, is_rival_speaking, is_waiting }

pub fn wait_until(is_done: fn() -> Bool) {
  for _ in 0..2000 {
    if is_done() { return }
    wait(200ms)
  }

  panic("it never happened")
}

// Waits until the rival's latest words are one of these.
pub fn wait_for(tab: BrowserTab, cues: [Str]) {
  wait_until(() => is_rival_speaking(tab) and cues.any(cue => caption(tab).ends_with(cue)))
}

// Plays to the verdict, pressing at each cue. Returns the rival's lines as the cloth showed them.
pub fn play(tab: BrowserTab, cues: [Str]) -> List<Text> {
  var seen = List<Text>()
  loop {
    wait_until(() => is_rival_speaking(tab) or is_over(tab))
    if is_over(tab) { return seen }
    seen.push(hear_out(tab, cues))
  }
}

fn hear_out(tab: BrowserTab, cues: [Str]) -> Text {
  var shown = ""
  while is_rival_speaking(tab) {
    shown = caption(tab)
    if cues.any(cue => shown.ends_with(cue)) {
      tab.press("space")
      return "{shown}—"
    }

    wait(200ms)
  }

  "{shown}!"
}

pub const goat_cues: List<Str> = [
  "my goat",
  "I opened your gate",
  "was me",
  "are magnificent",
  "admired your cabbages",
]

// Chooses an answer, and waits until she has spoken it.
pub fn choose(tab: BrowserTab, answer: Answer) {
  wait(500ms)
  tab.click(button_for(answer))
  wait_until(() => heron_says(tab).ends_with("."))
}

// At the untimed pace, asks for words until the rival's latest are these.
pub fn ask_until(tab: BrowserTab, cue: Str) {
  while not caption(tab).ends_with(cue) {
    expect is_rival_speaking(tab)
    tab.press("n")
  }
}

// Each of these three hears the rival's next speech at the untimed pace, and returns its line.
pub fn catch_speech(tab: BrowserTab, quarrel: Quarrel = :goat) -> Text {
  key = AnswerKey(quarrel, :appeal)
  wait_until(() => is_rival_speaking(tab))
  while key.ruling_on(caption(tab)) is not some(:concedes(_)) {
    expect is_rival_speaking(tab)
    tab.press("n")
  }

  tab.press("space")
  caption(tab)
}

pub fn cut_short(tab: BrowserTab) -> Text {
  wait_until(() => is_rival_speaking(tab))
  tab.press("space")
  caption(tab)
}

pub fn let_finish(tab: BrowserTab) -> Text {
  wait_until(() => is_rival_speaking(tab))
  while is_rival_speaking(tab) { tab.press("n") }
  caption(tab)
}

// Plays an untimed hearing out, cutting each speech at its first word.
pub fn hurry_to_verdict(tab: BrowserTab) {
  loop {
    wait_until(() => is_rival_speaking(tab) or is_waiting(tab) or is_over(tab))
    if is_over(tab) { return }
    if is_waiting(tab) { choose(tab, :prod) } else { tab.press("space") }
  }
}

pub fn decree(tab: BrowserTab) -> Text {
  wait_until(() => is_over(tab))
  tab.texts(css(".decree"))[0]
}
