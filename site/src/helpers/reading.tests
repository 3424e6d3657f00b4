// Reads what the page shows. Nothing here presses or waits.
import test_tabs { BrowserTab, css }
import ../disputes/quarrels { Quarrel }
import ../rules/answers { Answer }
import ../rules/disputes { Round }

// The rival's words on the cloth.
pub fn caption(tab: BrowserTab) -> Text { tab.texts(css(".said")).join("") }

// The heron's words on the cloth.
pub fn heron_says(tab: BrowserTab) -> Text { tab.texts(css(".retort")).join("") }

pub fn is_rival_speaking(tab: BrowserTab) -> Bool { tab.count(css(".rival .talking")) == 1 }

pub fn is_waiting(tab: BrowserTab) -> Bool { tab.count(css(".choices")) == 1 }

pub fn is_over(tab: BrowserTab) -> Bool { tab.count(css(".verdict")) == 1 }

// Whose side of the stage the prize is on. A screen reader has to be told the same.
pub fn is_prize_with_heron(tab: BrowserTab) -> Bool {
  is_won = tab.count(css(".prize.won")) == 1
  description = tab.name_of(css(".cloth > svg"))
  expect description.ends_with(if is_won { "is beside you." } else { "is beside your rival." })
  is_won
}

pub fn button_for(answer: Answer) -> Text { css("#{answer.name}") }

pub fn tab_for(quarrel: Quarrel) -> Text { css("[role=tab] b", text: quarrel.title) }

pub fn button_to_begin(round: Round) -> Str {
  if round is :appeal { "Hear the appeal" } else { "Begin the hearing" }
}
