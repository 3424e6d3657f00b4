// Each quarrel on the playbill is played through in the page, with the trick that it teaches.
import test_tabs { css, open_blank_tab, open_tab }
import ../disputes/quarrels { Quarrel }
import ../helpers/playing { play, wait_for }
import ../helpers/reading { tab_for }
import ../helpers/starting { begin_hearing, visit_with }

with test_tabs

test "the playbill gives the goat's lesson, and says what each star is for" {
  tab = open_tab("/")
  expect tab.texts(css(".lesson"))[0].ends_with(" Half a statement counts for nothing.")
  expect tab.texts(css(".honors li"))
    == ["Win the dispute", "Win with two keepsakes", "Win with three drops of oil left"]
}

test "the other disputes have black marks, and their third star says so" {
  tab = open_tab("/")
  tab.click(tab_for(each(Quarrel.teapot, :bell, :moon)))
  expect tab.texts(css(".honors li")).last()
    == "Win with no black mark, and three drops of oil left"
}

test "the tab shows the stars that were earned, and the lists of what they're for draw none" {
  tab = open_blank_tab()
  visit_with(tab, `{"stars":{"goat":2}}`)
  expect tab.name_of(css("[aria-selected=true] .stars")) == "2 of 3 stars"
  expect tab.count(css("[aria-selected=true] .stars svg")) == 3
  expect tab.count(css(".honors li")) == 6 and tab.count(css(".honors svg")) == 0
}

test "a browser with old stars keeps its settings, and is offered just that dispute's appeal" {
  tab = open_blank_tab()
  visit_with(tab, `{"pace":"gentle","is_muted":true,"stars":{"goat":2}}`)
  expect tab.value("Pace") == "gentle" and tab.attribute("Mute", "aria-pressed") == "true"
  expect tab.count(css("[aria-selected=true] .earned")) == 2
  expect tab.name_of(css(".appeal-offer .stars")) == "0 of 3 stars"
  expect tab.has_text(css(".appeal-offer"), "only 9 drops of oil")
  expect tab.texts(css(".appeal-offer .honors li"))
    == ["Win the appeal", "Win with two unspent keepsakes", "Win with no black mark"]
  for quarrel in Quarrel.all {
    tab.click(tab_for(quarrel))
    expect tab.is_visible("Hear the appeal") == (quarrel is :goat)
  }
}

test "a browser whose saved data is nonsense starts afresh" {
  tab = open_blank_tab()
  visit_with(tab, "nonsense")
  expect tab.value("Pace") == "lively" and tab.attribute("Mute", "aria-pressed") == "false"
  expect tab.count(css(".earned")) == 0 and not tab.is_visible("Hear the appeal")
  tab.press("p")
  expect tab.is_visible("Begin the hearing") and not tab.is_visible("The court is in recess")
}

const teapot_cues: List<Str> = [
  "your teapot", "chipped the lid", "simply divine", "adored your tea",
]

test "accusations that are cut short leave no mark" {
  tab = begin_hearing(:teapot)
  _ = play(tab, teapot_cues + ["bonnet was", "pond was", "swapped our", "pocketed my", "a genius"])
  expect tab.texts(css(".decree")) == ["The judge finds for you!"]
  expect not tab.is_visible("You stand accused.")
}

test "two finished accusations lose the dispute" {
  tab = begin_hearing(:teapot)
  seen = play(tab, teapot_cues + ["are a"])
  expect seen.size == 6
  expect tab.texts(css(".decree")) == ["The judge finds for Madam Vetch."]
  expect tab.texts(css(".findings b"))[3..] == ["You stand accused.", "You stand accused."]
  expect tab.texts(css(".findings q"))[2..] == [seen[1], seen[5]]
}

// These win each demand, and stop each accusation and the story about the egg.
const bell_cues: List<Str> = [
  "my bell", "have the bell", "woke you", "envied your voice", "had your voice",
  "portrait was", "puddle", "cement were", "once laid",
]

test "a retraction that's cut short takes nothing back" {
  tab = begin_hearing(:bell)
  expect play(tab, bell_cues + ["hereby", "was a", "were a"]).size == 9
  expect tab.texts(css(".decree")) == ["The judge finds for you!"]
}

test "a finished retraction sends the prize back, and the verdict says so" {
  tab = begin_hearing(:bell)
  wait_for(tab, bell_cues)
  tab.press("space")
  expect tab.count(css(".prize.won")) == 1
  _ = play(tab, [])
  expect tab.count(css(".prize.won")) == 0
  expect tab.texts(css(".findings b"))[0] == "The promise about the bell was taken back."
  expect tab.texts(css(".findings p"))[0].starts_with("Line 4: ")
}

test "a refusal can turn into a promise if the rival is left to go on" {
  tab = begin_hearing(:moon)
  if each(true, false) {
    wait_for(tab, ["return the moon", "you nothing"])
    tab.press("space")
    expect tab.texts(css(".bench b")) == ["Refusal"]
  } else {
    wait_for(tab, ["tonight", "supper", "but the moon", "except the moon"])
    tab.press("space")
    expect tab.texts(css(".bench")) == ["Promise Old Sallow will return the moon."]
  }
}
