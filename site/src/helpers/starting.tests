// Opens the page, and begins a hearing in it.
import test_tabs { BrowserTab, css, open_blank_tab, open_tab }
import ../disputes/quarrels { Quarrel }

pub const a_star_for_each =
  `{"pace":"untimed","is_muted":true,"stars":{"goat":1,"teapot":1,"bell":1,"moon":1}}`

pub fn visit_with(tab: BrowserTab, saved: Str) {
  tab.visit("/")
  tab.store(:local, "let-me-finish", saved)
  tab.reload()
}

pub fn begin_hearing() -> BrowserTab { begin_quarrel("The Goat in the Cabbages") }

pub fn begin_quarrel(title: Str) -> BrowserTab {
  tab = open_tab("/")
  tab.click("Mute")  // Sound needs a real browser, where a whole hearing is slow to play.
  tab.click(css("[role=tab] b", text: title))
  tab.click("Begin the hearing")
  tab
}

pub fn begin_appeal(quarrel: Quarrel) -> BrowserTab {
  tab = open_blank_tab()
  visit_with(tab, a_star_for_each)
  tab.click(css("[role=tab] b", text: quarrel.title))
  tab.click("Hear the appeal")
  tab
}
