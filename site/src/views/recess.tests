// Going back to a hearing after a pause.
import test_tabs { BrowserTab, css, wait }
import ../helpers/playing { hurry_to_verdict, wait_for, wait_until }
import ../helpers/reading { caption, is_rival_speaking }
import ../helpers/starting { begin_hearing }
import ../rules/pacing { Pace }

with test_tabs

fn words_said(tab: BrowserTab) -> Int { tab.count(css(".said .word")) }

test "a double press on Carry on costs no speech, and no word comes in the half second after it" {
  (width, height) = each((1280, 800), (844, 390), (667, 375))
  tab = begin_hearing()
  tab.resize(width, height)
  tab.type("Pace", "Untimed")
  wait_until(() => is_rival_speaking(tab))
  for _ in 1..4 { tab.press("n") }
  tab.type("Pace", "Furious")
  tab.click("Pause")
  (button, stage) = (tab.bounding_box("Carry on"), tab.bounding_box(css(".theatre")))
  tab.click("Carry on")
  wait(120ms)
  tab.point_at(
    css(".theatre"),
    button.x + button.width / 2.0 - stage.x,
    button.y + button.height / 2.0 - stage.y,
  )
  tab.pointer_down()
  tab.pointer_up()
  expect is_rival_speaking(tab) and tab.count(css(".oil .lit")) == 10
  wait(280ms)
  expect words_said(tab) == 4
  wait(1s)
  expect is_rival_speaking(tab) and words_said(tab) > 4
}

test "Space cuts in at once after Carry on, and so does the stage after half a second" {
  tab = begin_hearing()
  wait_for(tab, ["my goat"])
  is_by_key = each(true, false)
  if not is_by_key { tab.type("Pace", "Untimed") }
  tab.click("Pause")
  tab.click("Carry on")
  wait(if is_by_key { 120ms } else { 600ms })
  if is_by_key { tab.press("space") } else { tab.click(css(".theatre")) }
  expect caption(tab).ends_with("my goat—") and tab.texts(css(".bench b")) == ["Promise"]
}

test "N brings the next word at once after Carry on" {
  tab = begin_hearing(pace: :untimed)
  wait_until(() => is_rival_speaking(tab))
  tab.press("p")
  tab.click("Carry on")
  wait(120ms)
  tab.press("n")
  expect words_said(tab) == 2
}

test "P opens no recess on the playbill or on a verdict" {
  tab = begin_hearing(pace: :untimed)
  tab.press("p")
  expect tab.is_visible("The court is in recess")
  tab.click("Carry on")
  hurry_to_verdict(tab)
  tab.press("p")
  expect not tab.is_visible("The court is in recess")
  tab.click("All disputes")
  tab.press("p")
  expect not tab.is_visible("The court is in recess")
}

type Millis = Int where 0 <= it <= 1200
type Deed = pause_and_carry_on | pause_and_escape | stage | button | space | nothing

// How long the player has to cut in after a word, while the rival is calm.
table chance_to_cut(pace: Pace) -> Int? {
  :untimed => none
  :gentle  => 1000
  :lively  => 680
  :furious => 450
}

test "a pause costs no chance to cut, and a press that's ignored changes nothing" (
  pace: Pace,
  steps: List<(Millis, Deed)>,
) {
  set_time_limit(5m)
  tab = begin_hearing()
  wait_until(() => is_rival_speaking(tab))
  tab.type("Pace", pace.label)
  var words = 1, deaf_for = 0, time_had = 0
  for (gap, deed) in [(0, Deed.pause_and_carry_on)] + steps {
    wait(Duration.from_ms(gap))
    time_had += max(gap - deaf_for, 0)
    deaf_for = max(deaf_for - gap, 0)
    if chance_to_cut(pace) is some(chance) {
      (words, time_had) = (words + time_had / chance, time_had % chance)
    }

    if words > 10 { return }  // The shortest first speech may be over.
    expect words_said(tab) == words
    (said, screen) = (caption(tab), tab.screen())
    match deed {
      :pause_and_carry_on | :pause_and_escape => {
        tab.press("p")
        if deed is :pause_and_escape { tab.press("escape") } else { tab.click("Carry on") }
        (deaf_for, time_had) = (500, 0)
      }
      :stage => tab.click(css(".theatre"))
      :button => tab.click("Interrupt!")
      :space => tab.press("space")
      :nothing => {}
    }

    if deed is :button | :space or (deed is :stage and deaf_for == 0) {
      expect caption(tab) == "{said}—" and tab.count(css(".oil .lit")) == 9
      return
    }

    expect tab.screen() == screen
  }
}

test "a double press outside the recess costs no speech" {
  tab = begin_hearing()
  wait_for(tab, ["my goat"])
  tab.point_at(css(".theatre"), 50.0, 300.0)
  tab.press("p")
  for _ in 0..2 {
    tab.pointer_down()
    tab.pointer_up()
    wait(120ms)
  }

  expect not tab.is_visible("The court is in recess") and is_rival_speaking(tab)
}
