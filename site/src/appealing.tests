// Helpers for page tests of appeals, which are played at the untimed pace.
import test_tabs { BrowserTab, css, open_blank_tab, wait }
import ./disputes/quarrels { Quarrel }
import ./disputes/rulings { AnswerKey }
import ./playing { caption, is_over, is_rival_speaking, wait_until }
import ./rules/answers { Answer }

pub const a_star_for_each =
  `{"pace":"untimed","is_muted":true,"stars":{"goat":1,"teapot":1,"bell":1,"moon":1}}`

pub fn visit_with(tab: BrowserTab, saved: Str) {
  tab.visit("/")
  tab.store(:local, "let-me-finish", saved)
  tab.reload()
}

pub fn begin_appeal(quarrel: Quarrel) -> BrowserTab {
  tab = open_blank_tab()
  visit_with(tab, a_star_for_each)
  tab.click(css("[role=tab] b", text: quarrel.title))
  tab.click("Hear the appeal")
  tab
}

pub fn is_waiting(tab: BrowserTab) -> Bool { tab.count(css(".choices")) == 1 }

pub fn button_for(answer: Answer) -> Text { css("#{answer.name}") }

// The heron's words on the cloth.
pub fn heron_says(tab: BrowserTab) -> Text { tab.texts(css(".retort")).join("") }

// Chooses an answer, and waits until she has spoken it.
pub fn choose(tab: BrowserTab, answer: Answer) {
  wait(500ms)
  tab.click(button_for(answer))
  wait_until(() => heron_says(tab).ends_with("."))
}

// Each of these hears the rival's next speech, and returns its line.
pub fn catch_speech(tab: BrowserTab, quarrel: Quarrel = :goat) -> Text {
  key = AnswerKey(quarrel, :appeal)
  wait_until(() => is_rival_speaking(tab))
  while key.ruling_on(caption(tab)) is not some(:concedes(_)) {
    expect is_rival_speaking(tab)
    tab.press("n")
  }

  tab.press("space")
  caption(tab)
}

pub fn cut_short(tab: BrowserTab) -> Text {
  wait_until(() => is_rival_speaking(tab))
  tab.press("space")
  caption(tab)
}

pub fn let_finish(tab: BrowserTab) -> Text {
  wait_until(() => is_rival_speaking(tab))
  while is_rival_speaking(tab) { tab.press("n") }
  caption(tab)
}

pub fn decree(tab: BrowserTab) -> Text {
  wait_until(() => is_over(tab))
  tab.texts(css(".decree"))[0]
}
