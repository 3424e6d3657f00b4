// Misses, from the cut on the cloth to the line in the verdict's transcript.
import test_tabs { BrowserTab, css }
import ../disputes/quarrels { Quarrel }
import ../helpers/playing { catch_speech, choose, hurry_to_verdict, let_finish }
import ../helpers/reading { heron_says }
import ../helpers/starting { begin_hearing }
import ../helpers/steering { play_line }
import ../rules/disputes { Round }

with test_tabs

// A row's ruling, and then any underlined words and any note.
fn marks_on(tab: BrowserTab, row: Str) -> List<Text> {
  [".ruling b", "u", ".miss"].flat_map(part => tab.texts(css("{row} {part}")))
}

fn marks_for(quarrel: Quarrel, line: Str, rest: Str = "", round: Round = :first) -> List<Text> {
  tab = begin_hearing(quarrel, round)
  marks_on(tab, play_line(tab, quarrel, round, line, rest))
}

fn copied_lines(tab: BrowserTab) -> List<Text> {
  tab.click("Copy")
  (tab.copied() else panic("nothing was copied")).lines().map(line => copy line)
}

test "a cut that's a word late is underlined and noted, but not in the copy" {
  tab = begin_hearing(:goat)
  row = play_line(tab, :goat, :first, "I will give you my goat when—", " the river runs dry")
  expect marks_on(tab, row) == ["Unfinished", "I will give you my goat", "Missed by 1 word"]
  copied = copied_lines(tab)
  expect copied.has("Farmer Burdock: {tab.texts(css("{row} .line"))[0]}")
  expect copied.size == tab.count(css(".minutes li")) and not copied.join(" ").contains("Missed")
}

test "a finished refusal is a miss, by way of its true condition if it has one" {
  (line, underlined, note) = each(
    ("You shall have my goat when fish wear boots!", "You shall have my goat", "Missed by 4 words"),
    (
      "You shall have my goat when the river runs dry!",
      "You shall have my goat when the river runs",
      "Missed by 1 word",
    ),
  )
  expect marks_for(:goat, line) == ["Refusal", underlined, note]
}

test "a cut that's halfway between two concessions missed the earlier" {
  expect marks_for(:goat, "You shall have my goat when the—", rest: " river runs dry")
    == ["Unfinished", "You shall have my goat", "Missed by 2 words"]
}

test "an accusation can be a miss, and the judge's reasons cite it with no underline" {
  tab = begin_hearing(:teapot)
  line = "I have always adored your tea, since it is really mine!"
  row = play_line(tab, :teapot, :first, line, "")
  expect marks_on(tab, row) == ["Accusation", "I have always adored your tea", "Missed by 5 words"]
  expect tab.texts(css("{row} .ruling")) == ["Accusation A black mark against you."]
  expect tab.texts(css(".findings q")).has(tab.texts(css("{row} .line"))[0])
  expect tab.count(css(".findings :is(u, .miss)")) == 0
}

test "a denial that ran past its confession is a miss" {
  expect marks_for(:moon, "Nobody bit the moon but me, says nobody!")
    == ["Denial", "Nobody bit the moon but me", "Missed by 2 words"]
}

test "a denial that ended on its confession is no miss" {
  expect marks_for(:moon, "I did not bite the moon very hard!") == ["Admission"]
}

test "an appeal's transcript shows misses too" {
  expect marks_for(:goat, "Nobody gets my goat but you, you maddening—", " bird", :appeal)
    == ["Unfinished", "Nobody gets my goat but you", "Missed by 2 words"]
}

test "a bluster, a retraction or a plain accusation is no miss, whether cut short or finished" {
  set_time_limit(120s)
  (start, rest, ruling) = each(
    ("Your beak is longer than", " winter", "Insult"),
    ("My foolish promise about the goat is hereby", " withdrawn", "Taken back"),
    ("The one who taught my goat to swear was", " you", "Accusation"),
  )
  if each(true, false) {
    expect marks_for(:goat, "{start}—", rest, :appeal) == ["Unfinished"]
  } else {
    expect marks_for(:goat, "{start}{rest}!", round: :appeal) == [ruling]
  }
}

test "a caught keepsake is no miss, and nor is the heron's reading back of it" {
  tab = begin_hearing(:goat, :appeal, :untimed)
  _ = let_finish(tab)
  choose(tab, :flatter)
  keepsake = catch_speech(tab)
  choose(tab, :read_back)
  quotation = heron_says(tab)
  hurry_to_verdict(tab)
  expect tab.texts(css(".minutes .line"))[3..5] == [keepsake, quotation]
  expect tab.count(css(".minutes li:nth-child(2) :is(u, .miss)")) == 2
  expect tab.count(css(".minutes li:is(:nth-child(4), :nth-child(5)) :is(u, .miss)")) == 0
}

test "a cut that's too early is noted, but the transcript gains no word that wasn't spoken" {
  (line, rest) = each(
    ("I will give you my—", " goat when the river runs dry"),
    ("You shall have my goat when the river—", " runs dry"),
  )
  expect marks_for(:goat, line, rest) == ["Unfinished", "Missed by 1 word"]
}
