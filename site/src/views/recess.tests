// Going back to a hearing after a pause.
import test_tabs { BrowserTab, css, wait }
import ../playing { begin_hearing, caption, is_rival_speaking, wait_for, wait_until }

with test_tabs

fn words_said(tab: BrowserTab) -> Int { tab.count(css(".said .word")) }

test "a double press on Carry on costs no speech, and no word comes in the half second after it" {
  (width, height) = each((1280, 800), (844, 390), (667, 375))
  tab = begin_hearing()
  tab.resize(width, height)
  tab.type("Pace", "Untimed")
  wait_until(() => is_rival_speaking(tab))
  for _ in 1..4 { tab.press("n") }
  tab.type("Pace", "Furious")
  tab.click("Pause")
  (button, stage) = (tab.bounding_box("Carry on"), tab.bounding_box(css(".theatre")))
  tab.click("Carry on")
  wait(120ms)
  tab.point_at(
    css(".theatre"),
    button.x + button.width / 2.0 - stage.x,
    button.y + button.height / 2.0 - stage.y,
  )
  tab.pointer_down()
  tab.pointer_up()
  expect is_rival_speaking(tab) and tab.count(css(".oil .lit")) == 10
  wait(280ms)
  expect words_said(tab) == 4
  wait(1s)
  expect is_rival_speaking(tab) and words_said(tab) > 4
}

test "Space cuts in at once after Carry on, and so does the stage after half a second" {
  tab = begin_hearing()
  wait_for(tab, ["my goat"])
  is_by_key = each(true, false)
  if not is_by_key { tab.type("Pace", "Untimed") }
  tab.click("Pause")
  tab.click("Carry on")
  wait(if is_by_key { 120ms } else { 600ms })
  if is_by_key { tab.press("space") } else { tab.click(css(".theatre")) }
  expect caption(tab).ends_with("my goat—") and tab.texts(css(".bench b")) == ["Promise"]
}
