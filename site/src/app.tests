import test_tabs { css, wait }
import ./playing { begin_hearing, caption, is_rival_speaking, wait_for, wait_until }

with test_tabs

test "the heron's opening complaint isn't put in the rival's mouth" {
  tab = begin_hearing()
  wait(1400ms)
  expect tab.texts(css(".retort .word")).size == 4
  expect caption(tab) == ""
}

test "a speech appears one word at a time" {
  tab = begin_hearing()
  wait_until(() => is_rival_speaking(tab))
  for count in 1..=6 {
    expect caption(tab).words().list().size == count
    wait(680ms)
  }
}

test "the button, the stage and the space bar each turn a refusal into a gift" {
  tab = begin_hearing()
  wait_for(tab, ["my goat"])
  expect tab.count(css(".prize.won")) == 0
  match each("button", "stage", "key") {
    "button" => tab.click("Interrupt!")
    "stage" => tab.click(css(".theatre"))
    else => tab.press("space")
  }

  expect caption(tab).ends_with("my goat—")
  expect tab.texts(css(".bench")) == ["Promise Farmer Burdock will give you the goat."]
  expect tab.count(css(".prize.won")) == 1
}

test "a word too early wins nothing" {
  tab = begin_hearing()
  wait_for(tab, ["give you my", "shall have my"])
  tab.press("space")
  expect tab.texts(css(".bench")) == ["Unfinished It counts for nothing."]
  expect tab.texts(css(".swallowed s"))[0] == "goat"
  expect tab.count(css(".prize.won")) == 0
}

test "a word too late wins nothing" {
  tab = begin_hearing()
  wait_for(tab, ["goat when", "goat if", "goat after"])
  tab.press("space")
  expect tab.texts(css(".bench")) == ["Unfinished It counts for nothing."]
}

test "a rival who's left to finish refuses" {
  tab = begin_hearing()
  wait_for(tab, ["my goat"])
  wait_until(() => not is_rival_speaking(tab))
  expect tab.texts(css(".bench")) == ["Refusal That is to say, never."]
}

test "a press counts when it goes down, and not again when it comes up" {
  tab = begin_hearing()
  wait_for(tab, ["my goat"])
  tab.key_down("space")
  expect caption(tab).ends_with("my goat—")
  wait_until(() => is_rival_speaking(tab))
  tab.key_up("space")
  expect is_rival_speaking(tab)
}
