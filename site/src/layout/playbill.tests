// The playbill may scroll, but it opens with Begin in sight.
import test_tabs { BrowserTab, css, open_blank_tab }
import ../disputes/quarrels { Quarrel }
import ../helpers/measuring { contains, phones, window_of }
import ../helpers/playing { hurry_to_verdict }
import ../helpers/reading { tab_for }
import ../helpers/starting { Screen, a_star_for_each, begin_hearing, open_phone, visit_with }

with test_tabs

// Begin is wholly in the window, and covers nothing.
fn check_begin(tab: BrowserTab, screen: Screen) {
  window = window_of(screen)
  begin = tab.bounding_box("Begin the hearing")
  expect (screen, contains(window, begin)) == (screen, true)
  others = tab.bounding_boxes(css(".briefing :is(h2, h3, p, li), .theatre, [role=tab]"))
  expect (screen, others.filter(other => other.overlaps(begin))) == (screen, [])
  expect not tab.overflows_horizontally(css("html"))
}

test "each dispute's playbill opens with Begin in sight, though its tab had to be scrolled to" {
  set_time_limit(120s)
  screen = each(phones)
  tab = open_phone(screen)
  visit_with(tab, each(a_star_for_each, "\{}"))
  check_begin(tab, screen)
  for quarrel in Quarrel.all.reversed() {
    tab.tap(tab_for(quarrel))
    expect tab.texts(css(".briefing h2")) == [quarrel.title]
    check_begin(tab, screen)
  }
}

test "the playbill opens with Begin in sight after a verdict that was scrolled" {
  set_time_limit(120s)
  screen = each(phones)
  tab = begin_hearing(:goat, :first, :untimed, phone: screen)
  hurry_to_verdict(tab)
  tab.scroll_by(css(".decree"), 0.0, 300.0)
  tab.tap("All disputes")
  check_begin(tab, screen)
}

test "no button covers the playbill's text" {
  set_time_limit(120s)
  tab = open_blank_tab()
  visit_with(tab, each(a_star_for_each, "\{}"))
  for screen in phones[..] + [Screen { width: 1280, height: 600 }] {
    tab.resize(screen.width, screen.height)
    texts = tab.bounding_boxes(css(".briefing :is(h2, h3, p, li)"))
    for button in tab.bounding_boxes(css("button")) {
      expect (screen, texts.filter(text => text.overlaps(button))) == (screen, [])
    }
  }
}
