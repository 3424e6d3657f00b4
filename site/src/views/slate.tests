import test_tabs { BrowserTab, css, wait }
import ../helpers/playing { wait_for, wait_until }
import ../helpers/reading { caption, is_rival_speaking }
import ../helpers/starting { begin_hearing }

with test_tabs

fn oil_and_temper(tab: BrowserTab) -> (Int, Int) {
  (tab.count(css(".oil .lit")), tab.count(css(".temper .lit")))
}

test "the slate ticks off just the demand that was conceded" {
  tab = begin_hearing()
  wait_for(tab, ["my goat"])
  expect tab.count(css(".demands li")) == 3 and tab.count(css(".demands .held")) == 0
  tab.press("space")
  expect tab.texts(css(".demands .held")) == ["Promise …will give you the goat"]
  expect tab.count(css(".keepsakes li")) == 0
}

test "each speech burns oil, and only an interruption heats the rival" {
  tab = begin_hearing()
  expect oil_and_temper(tab) == (10, 0)
  for _ in 0..3 {
    wait_until(() => is_rival_speaking(tab))
    tab.press("space")
  }

  expect oil_and_temper(tab) == (7, 3)

  // Five words take 3.4 seconds when the rival is calm.
  wait_until(() => is_rival_speaking(tab))
  wait(2700ms)
  expect caption(tab).words().list().size == 6

  wait_until(() => not is_rival_speaking(tab))
  expect oil_and_temper(tab) == (6, 1)
}

test "a finished accusation shows as a black mark" {
  tab = begin_hearing(:teapot)
  wait_for(tab, ["was you", "was yours", "our pies", "my thimble"])
  expect tab.attribute(css(".marks .pips"), "aria-label") == "0 of 2"
  tab.press("space")
  expect tab.texts(css(".bench")) == ["Accusation A black mark against you."]
  expect tab.count(css(".marks .lit")) == 1
}
