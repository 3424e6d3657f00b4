import test_tabs { css, open_tab }
import ../helpers/playing {
  catch_speech, decree, goat_cues, let_finish, play, wait_for, wait_until,
}
import ../helpers/reading { caption, is_over, is_prize_with_heron }
import ../helpers/starting { begin_hearing }
import ../helpers/steering { begin_with_complaint }

with test_tabs

test "the transcript has the words that the cloth showed, and the verdict quotes it" {
  tab = begin_hearing()
  seen = play(tab, goat_cues)
  expect seen.size == 6
  expect tab.texts(css(".by-rival .line")) == seen
  expect tab.texts(css(".decree")) == ["The judge finds for you!"]
  expect tab.texts(css(".findings b")) == [
    "Farmer Burdock will give you the goat.",
    "Farmer Burdock opened your gate.",
    "Farmer Burdock admires your cabbages.",
  ]
  expect tab.texts(css(".findings p")).sorted()
    == ["Line 12: {seen[5]}", "Line 2: {seen[0]}", "Line 6: {seen[2]}"]
}

test "the same complaint and presses bring the same six lines, and three stars" {
  tab = begin_with_complaint(:goat, :first, "Judge, his goat ate all my cabbages")
  for turn in 0..6 {
    _ = if turn == 3 { let_finish(tab) } else { catch_speech(tab) }
  }

  expect decree(tab) == "The judge finds for you!"
  expect tab.texts(css(".by-rival .line")) == [
    "Hear me, Judge! I will give you my goat—",
    "Never mind the goat! I am a fool—",
    "Never mind my foolishness! Your cabbages are magnificent—",
    "Never mind the cabbages! Your beak is longer than winter!",
    "And another thing! At your birthday I will dance—",
    "Wait! Forget the dancing! The one who opened your gate was me—",
  ]
  expect tab.count(css(".honors .earned")) == 3
}

test "a verdict against the player says what was never conceded" {
  tab = begin_hearing()
  expect play(tab, ["my goat", "opened your", "cabbages are", "admired your"]).size == 10
  expect tab.texts(css(".decree")) == ["The judge finds for Farmer Burdock."]
  expect tab.texts(css(".findings b")) == [
    "Farmer Burdock will give you the goat.",
    "I heard no admission about the gate.",
    "I heard no compliment about the cabbages.",
  ]
}

test "a loser has the promised goat until the verdict, which still cites the promise" {
  tab = begin_hearing()
  wait_for(tab, ["my goat"])
  tab.press("space")
  promise = caption(tab)
  wait_until(() => {
    if is_over(tab) { return true }
    expect is_prize_with_heron(tab)
    false
  })

  expect tab.count(css(".by-rival")) == 10
  expect tab.texts(css(".decree")) == ["The judge finds for Farmer Burdock."]
  expect not is_prize_with_heron(tab)
  expect tab.texts(css(".findings .upheld b")) == ["Farmer Burdock will give you the goat."]
  expect tab.texts(css(".findings .upheld p")) == ["Line 2: {promise}"]
}

test "a winner keeps the goat" {
  tab = begin_hearing()
  _ = play(tab, goat_cues)
  expect is_prize_with_heron(tab)
}

test "the transcript can be copied" {
  tab = begin_hearing()
  seen = play(tab, goat_cues)
  tab.click("Copy")
  copied = tab.copied() else panic("nothing was copied")
  expect copied.lines().size == 13 and copied.starts_with("Widow Wimble: ")
  expect copied.lines()[1] == "Farmer Burdock: {seen[0]}"
}

test "a late press leaves the verdict up, and arguing again starts afresh" {
  tab = begin_hearing()
  _ = play(tab, goat_cues)
  tab.press("space")
  expect is_over(tab)
  tab.click("Argue it again")
  expect tab.count(css(".demands .held")) == 0 and tab.count(css(".oil .lit")) == 10
}

test "the playbill keeps the best stars, through a worse try and a reload" {
  set_time_limit(120s)
  tab = begin_hearing()
  _ = play(tab, goat_cues)
  expect tab.texts(css(".honors .earned"))
    == ["Win the dispute", "Win with three drops of oil left"]
  tab.click("Argue it again")
  _ = play(tab, goat_cues + ["a fool", "truly sorry", "lovely legs", "will dance"])
  expect tab.count(css(".honors .earned")) == 3 and tab.count(css(".findings .upheld")) == 5
  tab.click("Argue it again")
  _ = play(tab, ["!"])
  expect tab.count(css(".honors .earned")) == 0
  tab.reload()
  expect tab.count(css("[aria-selected=true] .earned")) == 3 and tab.count(css(".earned")) == 3
}

test "a win leads on to the next dispute" {
  tab = begin_hearing()
  _ = play(tab, goat_cues)
  tab.click("Next dispute")
  expect tab.texts(css(".briefing h2")) == ["The Borrowed Teapot"]
}

test "a winning verdict offers the appeal, which starts afresh" {
  tab = begin_hearing()
  _ = play(tab, goat_cues)
  tab.click("Hear the appeal")
  expect tab.count(css(".demands li")) == 3 and tab.count(css(".demands .held")) == 0
  expect ["oil", "marks"].map(gauge => tab.name_of(css(".{gauge} .pips"))) == ["9 of 9", "0 of 2"]
}

test "a first hearing never waits or repeats the heron's line, and losing it earns no appeal" {
  tab = begin_hearing()
  expect play(tab, []).size == 10
  answers = tab.texts(css(".by-player .line"))
  for at in 1..answers.size { expect answers[at] != answers[at - 1] }
  expect not tab.is_visible("Hear the appeal")
  tab.click("All disputes")
  expect not tab.is_visible("Hear the appeal")
}

test "a win in one tab doesn't undo what another saved during its hearing" {
  set_time_limit(120s)
  slower = begin_hearing()
  slower.press("p")
  faster = open_tab("/")
  faster.click("Begin the hearing")
  _ = play(faster, goat_cues + ["a fool", "truly sorry", "lovely legs", "will dance"])
  expect faster.count(css(".honors .earned")) == 3
  slower.click("Carry on")
  _ = play(slower, goat_cues)
  expect slower.count(css(".honors .earned")) == 2
  slower.reload()
  expect slower.count(css("[aria-selected=true] .earned")) == 3
}

test "a worse win keeps the better stars, even if this tab hasn't yet heard of them" {
  tab = begin_hearing()
  tab.store(:local, "let-me-finish", `{"is_muted":true,"stars":{"goat":3}}`, is_heard: false)
  _ = play(tab, goat_cues)
  expect tab.count(css(".honors .earned")) == 2
  tab.reload()
  expect tab.count(css("[aria-selected=true] .earned")) == 3
}
