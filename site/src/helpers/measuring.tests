// Measures the page in Chromium, for the tests in layout/.
import test_tabs { BoundingBox, BrowserTab, css }
import ../rules/answers { Answer }
import ./reading { button_for, is_waiting }
import ./starting { Screen }

pub const phones = [
  Screen { width: 844, height: 390 },
  Screen { width: 667, height: 375 },
  Screen { width: 390, height: 700 },
  Screen { width: 360, height: 640 },
]

// These are held sideways, and have lost some height to an address bar.
pub const short_phones = [
  Screen { width: 740, height: 304 },
  Screen { width: 640, height: 304 },
  Screen { width: 667, height: 331 },
  Screen { width: 568, height: 320 },
]

// These have the least room of any in their layouts.
const tight_windows = [
  Screen { width: 568, height: 304 },
  Screen { width: 960, height: 304 },
  Screen { width: 568, height: 368 },
  Screen { width: 960, height: 368 },
]

pub const every_phone = phones[..] + short_phones + tight_windows

pub fn window_of(screen: Screen) -> BoundingBox {
  BoundingBox { x: 0.0, y: 0.0, width: F64(screen.width), height: F64(screen.height) }
}

pub fn contains(outer: BoundingBox, inner: BoundingBox) -> Bool {
  outer.x <= inner.x
    and outer.y <= inner.y
    and inner.x + inner.width <= outer.x + outer.width
    and inner.y + inner.height <= outer.y + outer.height
}

// The box around all that a selector matches.
pub fn extent(tab: BrowserTab, selector: Str) -> BoundingBox {
  boxes = tab.bounding_boxes(css(selector))
  var (left, top, right, bottom) = (boxes[0].x, boxes[0].y, boxes[0].x, boxes[0].y)
  for box in boxes {
    (left, top) = (min(left, box.x), min(top, box.y))
    (right, bottom) = (max(right, box.x + box.width), max(bottom, box.y + box.height))
  }

  BoundingBox { x: left, y: top, width: right - left, height: bottom - top }
}

// A puppet's rods run off the bottom of the cloth on purpose.
fn puppet(tab: BrowserTab, side: Str) -> BoundingBox {
  extent(tab, ".{side} .puppet :not(g, .rod)")
}

// Everything that a player needs is wholly in the window, inside whatever would clip it, big enough
// to use, and clear of all the rest.
pub fn check_fit(tab: BrowserTab, screen: Screen) {
  window = window_of(screen)
  var parts = List<(Text, BoundingBox, BoundingBox)>(), faults = List<Text>()

  cloth = tab.bounding_box(css(".cloth"))
  for words in [".said .word, .ending, .swallowed s", ".bench .ruling", ".retort .word"] {
    if tab.count(css(words)) > 0 { parts.push((words, extent(tab, words), cloth)) }
  }

  for side in ["player", "rival"] {
    box = puppet(tab, side)
    if box.height < 80.0 { faults.push("{side} is too small") }
    parts.push((side, box, cloth))
  }

  for box in tab.bounding_boxes(css("button, select")) {
    expect box.height >= 44.0
    parts.push(("a control", box, window))
  }

  slate = tab.bounding_box(css("aside"))
  for box in tab.bounding_boxes(css(".demands li, .gauges :is(dt, .pips), .unspent")) {
    parts.push(("a demand or a gauge", box, slate))
  }

  for answer in Answer.all.filter(_ => is_waiting(tab)) {
    button = tab.bounding_box(button_for(answer))
    expect tab.bounding_boxes(css("#{answer.name} > *")).all(words => contains(button, words))
  }

  for at, (name, box, frame) in parts {
    if not contains(window, box) or not contains(frame, box) { faults.push("{name} is cut off") }
    for (other, other_box, _) in parts[..at] {
      if box.overlaps(other_box) { faults.push("{name} covers {other}") }
    }
  }

  expect (screen, faults) == (screen, [])
}
