// Each quarrel on the playbill is played through in the page, with the trick that it teaches.
import test_tabs { css }
import ../playing { begin_quarrel, play }

with test_tabs

const teapot_cues: List<Str> = [
  "your teapot", "chipped the lid", "simply divine", "adored your tea",
]

test "accusations that are cut short leave no mark" {
  tab = begin_quarrel("The Borrowed Teapot")
  _ = play(tab, teapot_cues + ["bonnet was", "pond was", "swapped our", "pocketed my", "a genius"])
  expect tab.texts(css(".decree")) == ["The judge finds for you!"]
  expect not tab.is_visible("You stand accused.")
}

test "two finished accusations lose the dispute" {
  tab = begin_quarrel("The Borrowed Teapot")
  seen = play(tab, teapot_cues + ["are a"])
  expect seen.size == 6
  expect tab.texts(css(".decree")) == ["The judge finds for Madam Vetch."]
  expect tab.texts(css(".findings b"))[3..] == ["You stand accused.", "You stand accused."]
  expect tab.texts(css(".findings q"))[2..] == [seen[1], seen[5]]
}
