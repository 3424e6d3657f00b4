import test_tabs { BrowserTab, css, wait }
import ../helpers/playing { catch_speech, choose, cut_short, let_finish, wait_until }
import ../helpers/reading { button_for, heron_says, is_rival_speaking, is_waiting }
import ../helpers/starting { begin_hearing }

with test_tabs

// The first speech has just been caught.
fn at_first_choice() -> BrowserTab {
  tab = begin_hearing(:goat, :appeal, :untimed)
  _ = catch_speech(tab)
  tab
}

fn forecasts(tab: BrowserTab) -> List<Text> { tab.texts(css(".choices small")) }

test "each answer says what the rival will do" {
  tab = at_first_choice()
  expect tab.texts(css(".choices b")) == ["1 Prod", "2 Flatter", "3 Read back"]
  expect forecasts(tab) == ["He'll try to take it back", "He'll accuse you", "No keepsake to spend"]
  choose(tab, :prod)
  _ = cut_short(tab)
  expect forecasts(tab)[..2] == ["He'll argue", "He'll risk a keepsake"]
  choose(tab, :flatter)
  _ = catch_speech(tab)
  expect forecasts(tab) == ["He'll only bluster", "He'll risk a keepsake", "He'll argue"]
}

test "an answer is chosen by its key, or by Enter on its button, but not in the first half second" {
  (key, ruling) = each(("1", "Taken back"), ("2", "Accusation"), ("enter", "Taken back"))
  tab = at_first_choice()
  wait(499ms)
  tab.press(key)
  expect is_waiting(tab) and tab.is_disabled(button_for(:prod))
  wait(1ms)
  if key == "enter" { tab.press("tab") }
  tab.press(key)
  _ = let_finish(tab)
  expect tab.texts(css(".bench b")) == [ruling]

  // Every wait has its own half second.
  wait(499ms)
  tab.press("1")
  expect is_waiting(tab)
}

test "the half second starts when a speech ends by itself too, and no press starts it again" {
  tab = begin_hearing(:goat, :appeal, :untimed)
  _ = if each(true, false) { cut_short(tab) } else { let_finish(tab) }
  wait(499ms)
  for key in ["space", "n", "1"] { tab.press(key) }
  tab.click(css(".theatre"))
  expect is_waiting(tab)
  wait(1ms)
  tab.press("1")
  expect not is_waiting(tab)
}

test "the half second runs on during a pause" {
  tab = begin_hearing(:goat, :appeal, :untimed)
  _ = cut_short(tab)
  tab.press("p")
  wait(1s)
  tab.click("Carry on")
  wait(120ms)
  tab.press("1")
  wait_until(() => heron_says(tab).ends_with("."))
  expect heron_says(tab) is "You do not mean a word of it." | "Go on, if you have the nerve."
    | "My eggs argue better than that." | "I dare you to keep talking."
}

test "an appeal that's dropped during a wait earns nothing, and the next has its own half second" {
  tab = begin_hearing(:goat, :appeal, :untimed)
  _ = cut_short(tab)
  wait(1s)
  tab.press("p")
  tab.click("Drop the dispute")
  expect tab.name_of(css("[aria-selected=true] .stars")) == "1 of 3 stars"
  expect tab.name_of(css(".appeal-offer .stars")) == "0 of 3 stars"
  tab.click("Hear the appeal")
  expect tab.name_of(css(".oil .pips")) == "9 of 9"
  _ = cut_short(tab)
  wait(100ms)
  tab.press("1")
  expect is_waiting(tab)
}

test "a press that goes down too soon chooses nothing when it comes up" {
  tab = at_first_choice()
  wait(400ms)
  tab.point_at(css(".choices"), 20.0, 20.0)
  tab.pointer_down()
  wait(200ms)
  tab.pointer_up()
  expect is_waiting(tab)
}

test "Space, the stage, N and a late Enter never choose, and nor does a key during a pause" {
  tab = at_first_choice()
  wait(1s)
  tab.press("enter")
  tab.click(css(".theatre"))
  for key in ["space", "shift+space", "n"] { tab.press_in(button_for(:prod), key) }
  tab.press("p")
  tab.press("1")
  tab.click("Carry on")
  wait(1m)
  expect is_waiting(tab) and heron_says(tab) == ""
  tab.press("1")
  wait_until(() => is_rival_speaking(tab))
  expect tab.is_focused("Interrupt!")
}

test "the answers' keys are listed in the recess, and do nothing in a first hearing" {
  tab = begin_hearing()
  _ = cut_short(tab)
  wait(600ms)
  for key in ["1", "2", "3"] { tab.press(key) }
  wait_until(() => heron_says(tab).ends_with("."))
  expect heron_says(tab) is "Pardon me, a fishbone." | "Sorry, do go on."
    | "Oh, it has slipped my mind."
  tab.press("p")
  expect tab.has_text(css("dialog"), "Read back, in an appeal")
}

test "random clicks break no appeal" { at_first_choice().run_random_steps(60) }
