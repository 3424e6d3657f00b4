// Helpers for page tests, which play as a person does: by reading the screen and pressing.
import test_tabs { BrowserTab, css, open_tab, wait }

pub fn begin_hearing() -> BrowserTab {
  tab = open_tab("/")
  tab.click("Begin the hearing")
  tab
}

// The rival's words on the cloth.
pub fn caption(tab: BrowserTab) -> Text { tab.texts(css(".said")).join("") }

pub fn is_rival_speaking(tab: BrowserTab) -> Bool { tab.count(css(".rival .talking")) == 1 }

pub fn wait_until(is_done: fn() -> Bool) {
  for _ in 0..2000 {
    if is_done() { return }
    wait(200ms)
  }

  panic("it never happened")
}

// Waits until the rival's latest words are one of these.
pub fn wait_for(tab: BrowserTab, cues: [Str]) {
  wait_until(() => is_rival_speaking(tab) and cues.any(cue => caption(tab).ends_with(cue)))
}
