// A hearing on a phone, which is measured in Chromium.
import test_tabs { BrowserTab, css, open_blank_tab }
import ../disputes/quarrels { Quarrel }
import ../playing { is_rival_speaking, wait_until }

with test_tabs

data Screen { width: Int, height: Int }

fn begin_on_phone(quarrel: Quarrel, screen: Screen) -> BrowserTab {
  tab = open_blank_tab()
  tab.add_touch_screen()
  tab.resize(screen.width, screen.height)
  tab.visit("/")
  tab.tap("Mute")
  tab.tap(css("[role=tab] b", text: quarrel.title))
  tab.type("Pace", "Untimed")
  tab.tap("Begin the hearing")
  tab
}

test "Next word and the black marks can be seen on a phone, without a swipe that interrupts" {
  screen = each(Screen { width: 844, height: 390 }, Screen { width: 360, height: 640 })
  tab = begin_on_phone(:moon, screen)
  wait_until(() => is_rival_speaking(tab))
  for target in ["Next word", css(".marks .pips")] {
    box = tab.bounding_box(target)
    expect box.y >= 0.0 and box.y + box.height <= F64(screen.height)
  }
}
