import test_tabs { css, open_tab, wait }
import ../helpers/playing { wait_for, wait_until }
import ../helpers/reading { caption, is_rival_speaking }
import ../helpers/starting { begin_hearing }

with test_tabs

test "a pause, or a hidden tab, holds the rival in mid-speech" {
  tab = begin_hearing()
  wait_for(tab, ["my goat"])
  match each("button", "key", "hide") {
    "button" => tab.click("Pause")
    "key" => tab.press("p")
    else => {
      tab.hide()
      wait(1m)
      tab.show()
    }
  }

  wait(1m)
  tab.click("Carry on")
  tab.press("space")
  expect caption(tab).ends_with("my goat—")
  wait_until(() => is_rival_speaking(tab))
}

test "a dropped dispute starts afresh, and isn't still paused" {
  tab = begin_hearing()
  wait_for(tab, ["my goat"])
  tab.press("space")
  tab.press("p")
  tab.click("Drop the dispute")
  tab.click("Begin the hearing")
  wait_for(tab, ["my goat"])
  expect tab.count(css(".demands .held")) == 0
}

test "at the untimed pace each word waits to be asked for, and the pace is remembered" {
  tab = begin_hearing()
  wait_for(tab, ["give you", "shall have"])
  tab.type("Pace", "Untimed")
  wait(1m)
  tab.click("Next word")
  tab.press("n")
  tab.press("space")
  expect caption(tab).ends_with("my goat—")
  tab.reload()
  expect tab.value("Pace") == "untimed"
}

test "the space bar still interrupts after a change of pace" {
  tab = begin_hearing()
  tab.type("Pace", "Gentle")
  wait_for(tab, ["my goat"])
  wait(750ms)
  tab.press("space")
  expect caption(tab).ends_with("my goat—")
}

test "the arrow keys go from one pace to the next in mid-hearing" {
  tab = begin_hearing()
  tab.press_in("Pace", "up")
  tab.press("up")
  expect tab.value("Pace") == "untimed"
}

test "the space bar still interrupts after a look at the paces that changes nothing" {
  tab = begin_hearing()
  tab.click("Pace")
  tab.press("escape")
  wait_for(tab, ["my goat"])
  tab.press("space")
  expect caption(tab).ends_with("my goat—")
}

const focusable = "a, button, input, select, textarea, [tabindex]"

test "each of the game's keys works, whichever control has the focus" {
  tab = begin_hearing()
  tab.type("Pace", "Untimed")
  wait_until(() => is_rival_speaking(tab))
  tab.focus("Pace")
  for _ in 0..each(0..tab.count(css(focusable))) { tab.press("tab") }

  tab.press("n")
  expect tab.count(css(".said .word")) == 2
  tab.press("space")
  expect caption(tab).ends_with("—")
  tab.press("p")
  expect tab.is_visible("The court is in recess")
}

test "Enter works the button" {
  tab = begin_hearing()
  wait_for(tab, ["my goat"])
  tab.press("enter")
  expect caption(tab).ends_with("my goat—")
}

test "a touch on the stage counts as it goes down, and only once if it becomes a swipe" {
  tab = begin_hearing()
  wait_for(tab, ["my goat"])
  tab.finger_down(css(".theatre"), 200.0, 300.0)
  expect caption(tab).ends_with("my goat—")
  wait_until(() => is_rival_speaking(tab))
  tab.finger_move(css(".theatre"), 200.0, 100.0)
  tab.finger_up()
  expect is_rival_speaking(tab) and tab.count(css(".demands .held")) == 1
}

test "a reload loses the hearing" {
  tab = begin_hearing()
  wait_for(tab, ["my goat"])
  tab.press("space")
  tab.reload()
  tab.click("Begin the hearing")
  expect tab.count(css(".demands .held")) == 0 and tab.count(css(".oil .lit")) == 10
}

test "random clicks break nothing" { begin_hearing().run_random_steps(60) }

test "a hearing plays with sound, and muting is remembered" {
  tab = open_tab("/")
  tab.click("Begin the hearing")
  wait_for(tab, ["my goat"])
  tab.press("space")
  expect tab.attribute("Mute", "aria-pressed") == "false"
  tab.click("Mute")
  tab.reload()
  expect tab.attribute("Mute", "aria-pressed") == "true"
}

test "no word is spoken or cut off during a pause" {
  tab = begin_hearing()
  wait_for(tab, ["my goat"])
  tab.type("Pace", "Untimed")
  before = caption(tab)
  tab.press("p")
  tab.press("n")
  tab.press("space")  // This presses Carry on, which has the focus.
  expect not tab.is_visible("The court is in recess")
  expect caption(tab) == before and is_rival_speaking(tab)
}

test "a key that's held down interrupts only once" {
  key = each("space", "enter")
  tab = begin_hearing()
  wait_for(tab, ["my goat"])
  tab.key_down(key)
  expect caption(tab).ends_with("my goat—")
  wait_until(() => is_rival_speaking(tab))
  tab.key_repeat(key)
  expect is_rival_speaking(tab)
}

test "N can't hurry a timed speech, and a right click doesn't interrupt it" {
  tab = begin_hearing()
  wait_for(tab, ["my goat"])
  before = caption(tab)
  tab.press("n")
  tab.right_click(css(".theatre"))
  expect caption(tab) == before
}
