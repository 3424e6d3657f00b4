// Helpers for page tests, which play as a person does: by reading the screen and pressing.
import test_tabs { BrowserTab, css, open_tab, wait }

pub fn begin_hearing() -> BrowserTab { begin_quarrel("The Goat in the Cabbages") }

pub fn begin_quarrel(title: Str) -> BrowserTab {
  tab = open_tab("/")
  tab.click("Mute")  // Sound needs a real browser, where a whole hearing is slow to play.
  tab.click(css("[role=tab] b", text: title))
  tab.click("Begin the hearing")
  tab
}

// The rival's words on the cloth.
pub fn caption(tab: BrowserTab) -> Text { tab.texts(css(".said")).join("") }

pub fn is_rival_speaking(tab: BrowserTab) -> Bool { tab.count(css(".rival .talking")) == 1 }

// Whose side of the stage the prize is on. A screen reader has to be told the same.
pub fn is_prize_with_heron(tab: BrowserTab) -> Bool {
  is_won = tab.count(css(".prize.won")) == 1
  description = tab.name_of(css(".cloth > svg"))
  expect description.ends_with(if is_won { "is beside you." } else { "is beside your rival." })
  is_won
}

pub fn wait_until(is_done: fn() -> Bool) {
  for _ in 0..2000 {
    if is_done() { return }
    wait(200ms)
  }

  panic("it never happened")
}

// Waits until the rival's latest words are one of these.
pub fn wait_for(tab: BrowserTab, cues: [Str]) {
  wait_until(() => is_rival_speaking(tab) and cues.any(cue => caption(tab).ends_with(cue)))
}

pub fn is_over(tab: BrowserTab) -> Bool { tab.count(css(".verdict")) == 1 }

// Plays to the verdict, pressing at each cue. Returns the rival's lines as the cloth showed them.
pub fn play(tab: BrowserTab, cues: [Str]) -> List<Text> {
  var seen = List<Text>()
  loop {
    wait_until(() => is_rival_speaking(tab) or is_over(tab))
    if is_over(tab) { return seen }
    seen.push(hear_out(tab, cues))
  }
}

fn hear_out(tab: BrowserTab, cues: [Str]) -> Text {
  var shown = ""
  while is_rival_speaking(tab) {
    shown = caption(tab)
    if cues.any(cue => shown.ends_with(cue)) {
      tab.press("space")
      return "{shown}—"
    }

    wait(200ms)
  }

  "{shown}!"
}

pub const goat_cues: List<Str> = [
  "my goat",
  "I opened your gate",
  "was me",
  "are magnificent",
  "admired your cabbages",
]
