// What stays in sight in a hearing, in windows of every size.
import test_tabs { BoundingBox, BrowserTab, css, open_tab }
import ../disputes/quarrels { Quarrel }
import ../helpers/measuring { contains, extent, phones, window_of }
import ../helpers/playing { catch_speech, choose, cut_short, wait_until }
import ../helpers/reading { is_rival_speaking }
import ../helpers/starting { Screen, begin_hearing }

with test_tabs

fn box_at(tab: BrowserTab, width: Int, height: Int, selector: Str) -> BoundingBox {
  tab.resize(width, height)
  tab.bounding_box(css(selector))
}

test "a hearing changes its layout at 832 pixels wide, and at 704 and 368 high" {
  tab = begin_hearing(pace: :untimed)
  wait_until(() => is_rival_speaking(tab))
  for (width, is_beside) in [(831, false), (832, true)] {
    (slate, stage) = (box_at(tab, width, 900, "aside"), box_at(tab, width, 900, ".theatre"))
    expect (slate.x >= stage.x + stage.width) == is_beside
    expect (slate.y >= stage.y + stage.height) == not is_beside
  }

  for (height, is_below) in [(703, true), (704, false)] {
    (keepsakes, oil) = (box_at(tab, 1280, height, "aside h3"), box_at(tab, 1280, height, ".oil"))
    expect (keepsakes.y > oil.y) == is_below
  }

  // A title that's hidden keeps one pixel, for a screen reader.
  expect box_at(tab, 844, 367, "h1").width == 1.0 and box_at(tab, 844, 368, "h1").width > 100.0
}

// The gauges are promised to be in sight in any window that's at least as large as one of these.
const smallest_windows = [Screen { width: 568, height: 304 }, Screen { width: 360, height: 640 }]

// Each is at the edge of one of the style sheets' layouts, or is a common size.
const widths = [360, 480, 568, 575, 576, 640, 768, 831, 832, 1024, 1366, 1920]
const heights = [304, 340, 367, 368, 440, 511, 512, 560, 600, 640, 703, 704, 800, 1024]

test "the oil and the black marks are in sight in any window, however full the slate is" {
  set_time_limit(5m)
  quarrel = each(Quarrel.all)
  tab = begin_hearing(quarrel, :appeal, :untimed, phone: phones[0])
  _ = cut_short(tab)
  for _ in 0..4 {
    choose(tab, :flatter)
    _ = catch_speech(tab, quarrel)
  }

  expect tab.count(css(".keepsakes li")) == 4
  var hidden_in = List<Screen>()
  for width in widths {
    for height in heights {
      if not smallest_windows.any(it => width >= it.width and height >= it.height) { continue }
      tab.resize(width, height)
      window = window_of(Screen { width, height })
      (slate, gauges) = (tab.bounding_box(css("aside")), extent(tab, ".gauges :is(dt, .pips)"))
      if not contains(window, gauges) or not contains(slate, gauges) {
        hidden_in.push(Screen { width, height })
      }
    }
  }

  expect hidden_in == []
}

// Interrupt and the answers work at once, so a second press mustn't be able to land on them.
test "Carry on never lies over a control, in any window" {
  set_time_limit(120s)
  tab = begin_hearing(:goat, :appeal, :untimed)
  wait_until(() => is_rival_speaking(tab))
  if each(false, true) { _ = cut_short(tab) }
  tab.press("p")
  var clashes = List<(Int, Int)>()
  for width in [360, 390, 568, 667, 768, 844, 1280, 1920] {
    for height in [304, 390, 520, 600, 640, 720, 844, 1080, 1300, 1500] {
      if width < 568 and height < 640 { continue }
      tab.resize(width, height)
      carry_on = tab.bounding_box("Carry on")
      controls = tab.bounding_boxes(css(".controls button, header :is(button, select)"))
      if controls.any(control => control.overlaps(carry_on)) { clashes.push((width, height)) }
    }
  }

  expect clashes == []
}

test "a hearing and the playbill fit a phone" {
  tab = begin_hearing()
  tab.resize(340, 700)
  tab.type("Pace", "Untimed")
  expect not tab.overflows_horizontally(css("html"))
  tab.reload()
  expect not tab.overflows_horizontally(css("html"))
}

test "whatever the player does in a short window, the speech stays in sight" {
  set_time_limit(120s)
  (width, height) = each((667, 375), (340, 420), (1280, 450))
  tab = open_tab("/")
  tab.resize(width, height)
  tab.click("Mute")
  tab.click("Begin the hearing")
  wait_until(() => is_rival_speaking(tab))
  for deed in ["Untimed", "n", "Mute", "Pause", "Carry on", "p", "escape", "Furious", "space"] {
    match deed {
      "Untimed" | "Furious" => tab.type("Pace", deed)
      "Mute" | "Pause" | "Carry on" => tab.click(deed)
      else => tab.press(deed)
    }

    speech = tab.bounding_box(css(".speech"))
    is_in_sight = speech.y >= 0.0 and speech.y + speech.height <= F64(height)
    expect (deed, is_in_sight) == (deed, true)
  }
}
