import test_tabs { css, wait }
import ./helpers/playing { ask_until, wait_for, wait_until }
import ./helpers/reading { caption, is_rival_speaking }
import ./helpers/starting { begin_hearing }
import ./helpers/steering { steer_to }

with test_tabs

test "the heron's complaint isn't put in the rival's mouth" {
  tab = begin_hearing()
  wait(1400ms)
  expect tab.texts(css(".retort .word")).size == 4
  expect caption(tab) == ""
}

test "a speech appears one word at a time" {
  tab = begin_hearing()
  wait_until(() => is_rival_speaking(tab))
  for count in 1..=6 {
    expect caption(tab).words().list().size == count
    wait(680ms)
  }
}

test "the button, the stage and the space bar each turn a refusal into a gift" {
  tab = begin_hearing()
  wait_for(tab, ["my goat"])
  expect tab.count(css(".prize.won")) == 0
  match each("button", "stage", "key") {
    "button" => tab.click("Interrupt!")
    "stage" => tab.click(css(".theatre"))
    else => tab.press("space")
  }

  expect caption(tab).ends_with("my goat—")
  expect tab.texts(css(".bench")) == ["Promise Farmer Burdock will give you the goat."]
  expect tab.count(css(".prize.won")) == 1
}

test "a word too early wins nothing" {
  tab = begin_hearing()
  wait_for(tab, ["give you my", "shall have my"])
  tab.press("space")
  expect tab.texts(css(".bench")) == ["Unfinished It counts for nothing."]
  expect tab.texts(css(".swallowed s"))[0] == "goat"
  expect tab.count(css(".prize.won")) == 0
}

test "a word too late wins nothing" {
  tab = begin_hearing()
  wait_for(tab, ["goat when", "goat if", "goat after"])
  tab.press("space")
  expect tab.texts(css(".bench")) == ["Unfinished It counts for nothing."]
}

test "a rival who's left to finish refuses" {
  tab = begin_hearing()
  wait_for(tab, ["my goat"])
  wait_until(() => not is_rival_speaking(tab))
  expect tab.texts(css(".bench")) == ["Refusal That is to say, never."]
}

test "a promise on a true condition is ticked off, and the rival regrets it" {
  tab = begin_hearing()
  steer_to(tab, :goat, it => it.ends_with("I will give you my goat when the river runs dry"))
  ask_until(tab, "when the river runs")
  tab.press("space")
  expect caption(tab).ends_with("I will give you my goat when the river runs—")
  expect tab.texts(css(".bench")) == ["Promise Farmer Burdock will give you the goat."]
  expect tab.texts(css(".demands .held")).has("Promise …will give you the goat")

  wait_until(() => is_rival_speaking(tab))
  ask_until(tab, "the goat!")
  expect caption(tab) is "Never mind the goat!" | "Wait! Forget the goat!"
    | "Enough about the goat!"
}

test "a condition that stays untrue ticks nothing off" {
  (cut, rest) = each(("if the moon lays", "an egg"), ("when fish wear", "boots"))
  tab = begin_hearing()
  steer_to(tab, :goat, it => it.ends_with("You shall have my goat {cut} {rest}"))
  held = tab.texts(css(".demands .held"))
  ask_until(tab, cut)
  tab.press("space")
  expect tab.texts(css(".bench")) == ["Unfinished It counts for nothing."]
  expect tab.texts(css(".demands .held")) == held
}

test "a press counts when it goes down, and not again when it comes up" {
  tab = begin_hearing()
  wait_for(tab, ["my goat"])
  tab.key_down("space")
  expect caption(tab).ends_with("my goat—")
  wait_until(() => is_rival_speaking(tab))
  tab.key_up("space")
  expect is_rival_speaking(tab)
}
