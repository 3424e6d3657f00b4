// Opens the page, and begins a hearing in it.
import test_tabs { BrowserTab, open_blank_tab }
import ../disputes/quarrels { Quarrel }
import ../rules/disputes { Round }
import ../rules/pacing { Pace }
import ./reading { button_to_begin, tab_for }

pub data Screen { width: Int, height: Int }

pub const a_star_for_each = `{"stars":{"goat":1,"teapot":1,"bell":1,"moon":1}}`

// Returns a tab with a touch screen, and no page yet.
pub fn open_phone(screen: Screen) -> BrowserTab {
  tab = open_blank_tab()
  tab.add_touch_screen()
  tab.resize(screen.width, screen.height)
  tab
}

pub fn visit_with(tab: BrowserTab, saved: Str) {
  tab.visit("/")
  tab.store(:local, "let-me-finish", saved)
  tab.reload()
}

// Most tests are muted, since sound needs a real browser, where a whole hearing is slow to play.
pub fn begin_hearing(
  quarrel: Quarrel = :goat,
  round: Round = :first,
  pace: Pace = :lively,
  is_muted: Bool = true,
  phone: Screen? = none,
) -> BrowserTab {
  tab = if phone is some(screen) { open_phone(screen) } else { open_blank_tab() }
  if round is :appeal { visit_with(tab, a_star_for_each) } else { tab.visit("/") }

  var targets: List<Text> = if is_muted { ["Mute"] } else { [] }
  targets.push(tab_for(quarrel))
  targets.push(button_to_begin(round))
  tab.type("Pace", pace.label)
  for target in targets {
    if phone is none { tab.click(target) } else { tab.tap(target) }
  }

  tab
}
