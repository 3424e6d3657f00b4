// Appeals, played in the page from their first speech to their verdict.
import test_tabs { BrowserTab, css, wait }
import ../disputes/rulings { AnswerKey, split_preface, without_ending }
import ../helpers/playing {
  ask_until, catch_speech, choose, cut_short, decree, let_finish, wait_until,
}
import ../helpers/reading { button_for, caption, heron_says, is_rival_speaking, is_waiting }
import ../helpers/starting { begin_hearing }
import ../helpers/steering { begin_with_complaint, steer_from, understudy }
import ../rules/answers { Answer }
import ../rules/hearing { Hearing }

with test_tabs

fn lit(tab: BrowserTab, gauge: Str) -> Int { tab.count(css(".{gauge} .lit")) }

fn demands_held(tab: BrowserTab) -> Int { tab.count(css(".demands .held")) }

fn catch_after(tab: BrowserTab, answer: Answer) -> Text {
  choose(tab, answer)
  catch_speech(tab)
}

fn stop_a_retraction(tab: BrowserTab) {
  choose(tab, :prod)
  _ = cut_short(tab)
  expect tab.texts(css(".swallowed s")).last() is some("withdrawn" | "lie" | "mistake")
}

// Two demands stand, and the temper is 4.
fn at_boiling_point() -> BrowserTab {
  tab = begin_hearing(:goat, :appeal, :untimed)
  _ = catch_speech(tab)
  stop_a_retraction(tab)
  _ = catch_after(tab, :prod)
  stop_a_retraction(tab)
  expect (demands_held(tab), lit(tab, "temper")) == (2, 4)
  tab
}

test "an appeal waits at any pace, and a prod after a concession brings its retraction" {
  tab = begin_hearing(:goat, :appeal, :untimed)
  caught = catch_speech(tab)
  tab.type("Pace", "Furious")
  wait(1m)
  expect tab.is_disabled(button_for(:read_back))
  tab.press("3")
  wait(1m)
  expect is_waiting(tab) and caption(tab) == caught and heron_says(tab) == ""

  choose(tab, :prod)
  tab.type("Pace", "Untimed")
  expect let_finish(tab).ends_with("! My foolish promise about the goat is hereby withdrawn!")
  expect (demands_held(tab), lit(tab, "temper"), lit(tab, "oil")) == (0, 0, 7)
  _ = catch_after(tab, :prod)
  expect demands_held(tab) == 1
}

test "flattery after a concession brings an accusation, and the second loses with no wait" {
  tab = begin_hearing(:goat, :appeal, :untimed)
  _ = catch_speech(tab)
  choose(tab, :flatter)
  _ = let_finish(tab)
  expect (lit(tab, "marks"), lit(tab, "temper")) == (1, 0)
  _ = catch_after(tab, :prod)
  choose(tab, :flatter)
  _ = let_finish(tab)
  expect not is_waiting(tab)
  expect decree(tab) == "The judge finds for Farmer Burdock."
  expect tab.texts(css(".by-player .line")).last()
    is some("That is an outrage." | "I can explain, Judge.")

  tab.click("Argue it again")
  expect lit(tab, "oil") == 9
  _ = catch_speech(tab)
  expect is_waiting(tab)
}

test "a prod at a high temper gets only bluster, and letting that finish gets an argument" {
  tab = at_boiling_point()
  choose(tab, :prod)
  bluster = let_finish(tab)
  expect bluster.contains("You are an umbrella") or bluster.contains("Your beak is longer")
  expect lit(tab, "temper") == 2
  _ = catch_after(tab, :prod)
  expect lit(tab, "oil") == 3
  expect decree(tab) == "The judge finds for you!"
  expect tab.texts(css(".honors .earned")) == ["Win the appeal", "Win with no black mark"]
  expect not tab.is_visible("Hear the appeal")
}

test "reading back gets an argument at any temper, and two keepsakes to spare earn a third star" {
  tab = at_boiling_point()
  var caught = List<Text>()
  for _ in 0..3 { caught.push(catch_after(tab, :flatter)) }
  keepsakes = tab.texts(css(".keepsakes li"))
  expect keepsakes.size == 3 and tab.texts(css(".unspent")) == ["3 unspent"]

  choose(tab, :read_back)
  statement = split_preface(without_ending(caught[0])).1
  expect heron_says(tab) == "You said yourself, “{statement}”."
  expect tab.texts(css(".keepsakes li")) == ["{keepsakes[0]} Spent", keepsakes[1], keepsakes[2]]
  expect tab.texts(css(".unspent")) == ["2 unspent"]
  _ = catch_speech(tab)
  expect lit(tab, "oil") == 1

  expect decree(tab) == "The judge finds for you!"
  expect tab.count(css(".honors .earned")) == 3
  expect tab.texts(css(".findings q"))[3..] == caught
  expect tab.texts(css(".findings .spent + p q")) == caught[..1]
  tab.reload()
  expect tab.name_of(css(".appeal-offer .stars")) == "3 of 3 stars"
  expect tab.name_of(css("[aria-selected=true] .stars")) == "1 of 3 stars"
}

test "reading back after a concession gets an argument too, and spent keepsakes earn no star" {
  tab = begin_hearing(:goat, :appeal, :untimed)
  _ = catch_speech(tab)
  stop_a_retraction(tab)
  for answer in [Answer.flatter, :flatter, :read_back] { _ = catch_after(tab, answer) }
  expect demands_held(tab) == 2
  _ = catch_after(tab, :read_back)
  expect decree(tab) == "The judge finds for you!"
  expect tab.texts(css(".honors .earned")) == ["Win the appeal", "Win with no black mark"]
  expect tab.count(css(".findings .spent")) == 2
}

fn keepsake_count(hearing: Hearing) -> Int {
  hearing.dispute.record(hearing.transcript).keepsakes(hearing.dispute.demands).size
}

test "the heron quotes a keepsake once, word for word, and the judge still cites the rival" {
  set_time_limit(120s)
  promise = "Let me finish! You shall have my pearls when turnips grow"
  quotation = "You said yourself, “You shall have my pearls when turnips grow”."
  tab = begin_hearing(:teapot, :appeal, :untimed)
  var rehearsal = steer_from(
    tab,
    understudy(tab, :teapot, :appeal),
    [:flatter],
    (hearing, speech) => speech == "{promise} feathers"
      and hearing.transcript.size <= 5
      and keepsake_count(hearing) == 0,
  )
  ask_until(tab, "turnips grow")
  for _ in promise.words() { rehearsal.advance() }
  tab.press("space")
  rehearsal.interrupt()
  choose(tab, :read_back)
  rehearsal.choose(:read_back)
  expect heron_says(tab) == quotation

  is_promised_again = each(false, true)
  if is_promised_again {
    _ = steer_from(
      tab,
      rehearsal,
      [:flatter],
      (hearing, speech) => speech.contains("have my pearls")
        and hearing.dispute.oil_left(hearing.transcript) > 1
        and keepsake_count(hearing) == 1,
    )
  }

  last_line = if is_promised_again { catch_speech(tab, :teapot) } else { cut_short(tab) }
  wait(1s)
  expect tab.texts(css(".keepsakes li")) == ["…will leave you her pearls Spent"]
  expect tab.is_disabled(button_for(:read_back)) and tab.is_enabled(button_for(:prod))
  while is_waiting(tab) {
    choose(tab, :prod)
    _ = cut_short(tab)
  }

  expect decree(tab) == "The judge finds for Madam Vetch."
  expect tab.texts(css(".by-player .line")).count(line => line == quotation) == 1
  expect tab.count(css(".by-player .ruling")) == 0
  expect tab.texts(css(".findings .spent + p q"))
    == [if is_promised_again { last_line } else { "{promise}—" }]
  tab.click("Copy")
  expect (tab.copied() else "").contains("\nMadam Vetch: {promise}—\nWidow Wimble: {quotation}\n")
}

test "four digressions that are each stopped at their third word are all different" {
  tab = begin_hearing(:goat, :appeal, :untimed)
  _ = cut_short(tab)
  var lines = List<Text>()
  for _ in 0..4 {
    choose(tab, :flatter)
    wait_until(() => is_rival_speaking(tab))
    while split_preface(caption(tab)) is ("", _)
        or split_preface(caption(tab)).1.words().list().size < 3 {
      tab.press("n")
    }

    lines.push(split_preface(cut_short(tab)).1)
  }

  expect lines.sorted() == ["At your birthday—", "I am a—", "I am truly—", "You have lovely—"]
}

test "a player who only prods, and never interrupts, hears nine different speeches and loses" {
  tab = begin_with_complaint(:goat, :appeal, "Somebody let a goat into my garden")
  var lines: List<Text> = [let_finish(tab)]
  while is_waiting(tab) {
    choose(tab, :prod)
    lines.push(let_finish(tab))
  }

  expect decree(tab) == "The judge finds for Farmer Burdock."
  expect lines.size == 9
  expect lines[0] == "Hear me, Judge! You shall have my goat when fish wear boots!"
  expect lines[1] == "Mark this too! The goat is yours to dream about!"
  expect lines[8] == "Mark this too! I opened your gate in your feverish dreams!"

  // Each line's main clause is the shortest statement that it starts with.
  statements = AnswerKey(:goat, :appeal).statements.keys()
  main_clauses = lines.filter_map(line => {
    said = split_preface(without_ending(line)).1
    statements.filter(it => said.starts_with(it)).min_by(it => it.size)
  })

  expect Set.of(main_clauses).size == 9
}
