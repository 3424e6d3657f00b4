import ../disputes/bell
import ../disputes/goat
import ../disputes/moon
import ../disputes/teapot
import ./clauses { join_words, split_words }
import ./disputes { Dispute }

// A bar in the script shows where the line ended. Returns the concession, and the words off.
fn miss_for(dispute: Dispute, script: Str, preface: Str = "Hear me, Judge!") -> (Text, Int)? {
  words = split_words("{preface} {script}")
  ended = words.find("|") else words.size
  speech = words.filter(word => word != "|")
  miss = try miss_in(dispute.phrasebook(), speech, ended)
  (miss.concession.map(span => join_words(speech[span.from..span.to])) else "", miss.words_off)
}

test "a concession begins after the preface, however long that is" {
  preface = each("Let me finish!", "Wait! Forget the gate!", "Now, where was I?")
  expect miss_for(goat.dispute, "I will give you my goat when | fish wear boots", preface: preface)
    == some(("I will give you my goat", 1))
}

test "the best cut is the nearest that concedes, or the earlier of two" {
  expect miss_for(goat.dispute, "You shall have my goat when fish wear boots")
    == some(("You shall have my goat", 4))
  expect miss_for(goat.dispute, "You shall have my goat when the river runs dry")
    == some(("You shall have my goat when the river runs", 1))
  expect miss_for(goat.dispute, "You shall have my goat when the | river runs dry")
    == some(("You shall have my goat", 2))
}

test "a comma is no word, and is no part of the concession before it" {
  expect miss_for(teapot.dispute, "I have always adored your tea , since it is really mine")
    == some(("I have always adored your tea", 5))
}

test "a late concession includes the denial or the refusal that led to it" {
  expect miss_for(moon.dispute, "Nobody bit the moon but me , says nobody")
    == some(("Nobody bit the moon but me", 2))
  expect miss_for(goat.appeal, "Nobody gets my goat but you , you maddening | bird")
    == some(("Nobody gets my goat but you", 2))
}

test "a keepsake can be missed too" {
  expect miss_for(goat.dispute, "I am a fool for tolerating you") == some(("I am a fool", 3))
}

test "a line that ends before its best cut is a miss, but doesn't hold the concession" {
  expect miss_for(goat.dispute, "I will give you my | goat when fish wear boots") == some(("", 1))
  expect miss_for(goat.dispute, "| I will give you my goat when fish wear boots") == some(("", 6))
  expect miss_for(moon.dispute, "I did not bite the moon | very hard") == some(("", 2))
  expect miss_for(goat.dispute, "You shall have my goat when the river | runs dry") == some(("", 1))
}

test "a line that concedes is no miss" {
  expect miss_for(moon.dispute, "I did not bite the moon very hard") is none
  expect miss_for(goat.dispute, "You shall have my goat | when the river runs dry") is none
  expect miss_for(goat.dispute, "You shall have my goat when the river runs | dry") is none
}

test "nor is a speech that no cut could turn" {
  expect miss_for(goat.appeal, "You are an umbrella | with knees") is none
  expect miss_for(goat.appeal, "The one who taught my goat to swear was you") is none
  expect miss_for(bell.dispute, "My kind words about your voice | were a mistake") is none
}
