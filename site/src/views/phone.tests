// A hearing on a phone, which is measured in Chromium.
import test_tabs { BoundingBox, BrowserTab, css, open_blank_tab, wait }
import ../clerk { Clerk }
import ../disputes/quarrels { Quarrel }
import ../disputes/rulings { AnswerKey, split_reaction }
import ../helpers/playing {
  ask_until, catch_speech, choose, cut_short, hurry_to_verdict, wait_until,
}
import ../helpers/reading {
  button_for, caption, heron_says, is_over, is_rival_speaking, is_waiting, tab_for,
}
import ../helpers/starting { Screen, a_star_for_each, begin_hearing, open_phone, visit_with }
import ../helpers/steering { play_line, steer_from, understudy }
import ../rules/answers { Answer }
import ../rules/clauses { join_words }
import ../rules/disputes { Round }

with test_tabs

const phones = [
  Screen { width: 844, height: 390 },
  Screen { width: 667, height: 375 },
  Screen { width: 390, height: 700 },
  Screen { width: 360, height: 640 },
]

// These are held sideways, and have lost some height to an address bar.
const short_phones = [
  Screen { width: 740, height: 304 },
  Screen { width: 640, height: 304 },
  Screen { width: 667, height: 331 },
  Screen { width: 568, height: 320 },
]

// README.md's promise covers any window that's at least as large as one of these.
const smallest_windows = [Screen { width: 568, height: 304 }, Screen { width: 360, height: 640 }]

// These have the least room of any in their layouts.
const tight_windows = [
  Screen { width: 568, height: 304 },
  Screen { width: 960, height: 304 },
  Screen { width: 568, height: 368 },
  Screen { width: 960, height: 368 },
]

const every_phone = phones[..] + short_phones + tight_windows

test "Next word and the black marks can be seen on a phone, without a swipe that interrupts" {
  screen = each(Screen { width: 844, height: 390 }, Screen { width: 360, height: 640 })
  tab = begin_hearing(:moon, :first, :untimed, phone: screen)
  wait_until(() => is_rival_speaking(tab))
  for target in ["Next word", css(".marks .pips")] {
    box = tab.bounding_box(target)
    expect box.y >= 0.0 and box.y + box.height <= F64(screen.height)
  }
}

fn contains(outer: BoundingBox, inner: BoundingBox) -> Bool {
  outer.x <= inner.x
    and outer.y <= inner.y
    and inner.x + inner.width <= outer.x + outer.width
    and inner.y + inner.height <= outer.y + outer.height
}

// The box around all that a selector matches.
fn extent(tab: BrowserTab, selector: Str) -> BoundingBox {
  boxes = tab.bounding_boxes(css(selector))
  var (left, top, right, bottom) = (boxes[0].x, boxes[0].y, boxes[0].x, boxes[0].y)
  for box in boxes {
    (left, top) = (min(left, box.x), min(top, box.y))
    (right, bottom) = (max(right, box.x + box.width), max(bottom, box.y + box.height))
  }

  BoundingBox { x: left, y: top, width: right - left, height: bottom - top }
}

// A puppet's rods run off the bottom of the cloth on purpose.
fn puppet(tab: BrowserTab, side: Str) -> BoundingBox {
  extent(tab, ".{side} .puppet :not(g, .rod)")
}

// Everything that a player needs is wholly in the window, inside whatever would clip it, big enough
// to use, and clear of all the rest.
fn check_fit(tab: BrowserTab, screen: Screen) {
  window = BoundingBox { x: 0.0, y: 0.0, width: F64(screen.width), height: F64(screen.height) }
  var parts = List<(Text, BoundingBox, BoundingBox)>(), faults = List<Text>()

  cloth = tab.bounding_box(css(".cloth"))
  for words in [".said .word, .ending, .swallowed s", ".bench .ruling", ".retort .word"] {
    if tab.count(css(words)) > 0 { parts.push((words, extent(tab, words), cloth)) }
  }

  for side in ["player", "rival"] {
    box = puppet(tab, side)
    if box.height < 80.0 { faults.push("{side} is too small") }
    parts.push((side, box, cloth))
  }

  for box in tab.bounding_boxes(css("button, select")) {
    expect box.height >= 44.0
    parts.push(("a control", box, window))
  }

  slate = tab.bounding_box(css("aside"))
  for box in tab.bounding_boxes(css(".demands li, .gauges :is(dt, .pips), .unspent")) {
    parts.push(("a demand or a gauge", box, slate))
  }

  for answer in Answer.all.filter(_ => is_waiting(tab)) {
    button = tab.bounding_box(button_for(answer))
    expect tab.bounding_boxes(css("#{answer.name} > *")).all(words => contains(button, words))
  }

  for at, (name, box, frame) in parts {
    if not contains(window, box) or not contains(frame, box) { faults.push("{name} is cut off") }
    for (other, other_box, _) in parts[..at] {
      if box.overlaps(other_box) { faults.push("{name} covers {other}") }
    }
  }

  expect (screen, faults) == (screen, [])
}

test "the moon's black marks and unspent keepsakes are in sight on a short phone" {
  set_time_limit(120s)
  (screen, round) = (each(short_phones), each(Round.all))
  tab = begin_hearing(:moon, round, :untimed, phone: screen)
  wait_until(() => is_rival_speaking(tab))
  check_fit(tab, screen)
  _ = cut_short(tab)
  wait(500ms)
  check_fit(tab, screen)
  expect tab.count(css(".demands li")) == 4 and tab.name_of(css(".marks .pips")) == "0 of 2"
  if round is :appeal {
    expect is_waiting(tab) and tab.texts(css(".unspent")) == ["0 unspent"]
  }

  // The page has nowhere to scroll to.
  stage = tab.bounding_box(css(".theatre"))
  tab.scroll_by(css(".theatre"), 100.0, 100.0)
  expect tab.bounding_box(css(".theatre")) == stage
}

fn hear_heron(tab: BrowserTab, screen: Screen) {
  var checked: Text? = none
  wait_until(() => {
    if is_rival_speaking(tab) or is_over(tab) { return true }
    words = heron_says(tab)
    if checked != words { check_fit(tab, screen) }
    checked = words
    false
  })
}

test "a whole hearing is played on a phone by touch, with everything in sight after every word" {
  set_time_limit(5m)
  screen = each(phones[..] + short_phones)
  tab = begin_hearing(:moon, :first, :untimed, phone: screen)
  key = AnswerKey(:moon)
  buttons = tab.bounding_box(css(".controls"))
  hear_heron(tab, screen)
  while not is_over(tab) {
    while is_rival_speaking(tab) {
      check_fit(tab, screen)
      is_cue = key.ruling_on(caption(tab)) is some(:concedes(_))
        or ["My foolish", "What I", "My kind"].has(split_reaction(caption(tab)).1)
      tab.tap(if is_cue { "Interrupt!" } else { "Next word" })
    }

    expect tab.bounding_box(css(".controls")) == buttons
    hear_heron(tab, screen)
  }

  expect tab.texts(css(".honors .earned")) == ["Win the dispute", "Win with two keepsakes"]
  expect tab.count(css(".findings b", text: "You stand accused.")) == 1
}

test "a whole appeal is played on a phone by touch, with everything in sight after every word" {
  set_time_limit(5m)
  screen = each(phones[..] + short_phones)
  tab = begin_hearing(:moon, :appeal, :untimed, phone: screen)
  var clerk = Clerk(:moon, :appeal), given = Set<Answer>()
  expect tab.name_of(css(".oil .pips")) == "11 of 11"
  frames = tab.bounding_boxes(css(".controls, .cloth > svg"))
  hear_heron(tab, screen)
  while not is_over(tab) {
    while is_rival_speaking(tab) {
      check_fit(tab, screen)
      is_cue = clerk.key.ruling_on(caption(tab)) is some(:concedes(_))
        or ["My foolish", "What I", "My kind"].has(split_reaction(caption(tab)).1)
      tab.tap(if is_cue { "Interrupt!" } else { "Next word" })
    }

    clerk.note(caption(tab))
    if is_waiting(tab) {
      wait(500ms)
      check_fit(tab, screen)
      expect tab.bounding_boxes(css(".controls, .cloth > svg")) == frames
      answer = clerk.advice()
      tab.tap(button_for(answer))
      given.add(answer)
      if answer is :read_back { _ = clerk.read_back() }
    }

    hear_heron(tab, screen)
  }

  expect given.size == 3 and tab.texts(css(".decree")) == ["The judge finds for you!"]
}

test "a second tap where Interrupt was chooses nothing, and nor does a tap on the stage" {
  set_time_limit(120s)
  tab = begin_hearing(:moon, :appeal, :untimed, phone: each(phones))
  wait_until(() => is_rival_speaking(tab))
  width = tab.bounding_box("Interrupt!").width
  tab.tap("Interrupt!")
  wait(200ms)
  tab.finger_down(css(".controls"), width / 2.0, 20.0)
  wait(each(0ms, 400ms))
  tab.finger_up()
  wait(1s)
  tab.tap(css(".theatre"))
  wait(1m)
  expect is_waiting(tab) and heron_says(tab) == ""
}

table longest_speech(quarrel: Quarrel) -> Str {
  :goat   => "Enough about my foolishness! The one who opened your gate was me in your feverish dreams"
  :teapot => "Enough about your genius! Naturally you shall have your teapot with great pleasure after the mountain takes a bow"
  :bell   => "Enough about the statue! By official decree you may have the bell with great pleasure after the mountain takes a bow"
  :moon   => "Enough about my swimming! I will not return the moon a minute later than supper, provided that fish wear boots"
}

test "no dispute can build a longer speech than those that are tried on a phone" {
  quarrel = each(Quarrel.all)
  longest = Quarrel.all.map(it => longest_speech(it).size).max() else never
  for preface in quarrel.dispute(:appeal).phrasebook().filter(clause => clause.role is :preface) {
    for statement, _ in AnswerKey(quarrel, :appeal).statements {
      expect "{join_words(preface.words)} {statement}".size <= longest
    }
  }
}

test "a dispute's longest speech fits each phone, with its ruling and the heron's answer" {
  set_time_limit(5m)

  // An appeal leaves the stage less room, so it's tried too, with the longest speech of all.
  (quarrel, round) = each(Quarrel.all.map(it => (it, Round.first)) + [(Quarrel.bell, Round.appeal)])
  is_cut = each(false, true)
  key = AnswerKey(quarrel)
  tab = begin_hearing(quarrel, round, :untimed, phone: phones[0])

  // The heron's whole answer shows only if the hearing goes on, so the lamp can't be on its last
  // drop.
  _ = steer_from(
    tab,
    understudy(tab, quarrel, round),
    [:flatter, :read_back],
    (hearing, speech) => speech == longest_speech(quarrel)
      and hearing.dispute.oil_left(hearing.transcript) > 1,
  )
  while is_rival_speaking(tab) {
    tab.press(
      if is_cut and key.ruling_on(caption(tab)) is some(:concedes(_)) { "space" } else { "n" }
    )
  }

  if is_waiting(tab) { choose(tab, :flatter) }
  wait_until(() => heron_says(tab).ends_with("."))
  for screen in every_phone {
    tab.resize(screen.width, screen.height)
    check_fit(tab, screen)

    // A word that is this high is in type of at least 16 pixels.
    expect tab.bounding_boxes(css(".said .word, .swallowed s")).all(box => box.height >= 18.0)
  }
}

test "a dispute's longest quotation fits each phone, in the room that's kept for it" {
  set_time_limit(5m)
  quarrel = each(Quarrel.all)
  clerk = Clerk(quarrel, :appeal)
  longest = clerk.key.statements.keys()
      .filter(
        it => clerk.key.ruling_on(it) is some(:concedes(point)) and not clerk.demands.has(point)
      )
      .max_by(it => it.size)
    else never

  tab = begin_hearing(quarrel, :appeal, :untimed, phone: phones[0])
  _ = steer_from(
    tab,
    understudy(tab, quarrel, :appeal),
    [:flatter],
    (hearing, speech) => speech.contains(longest)
      and hearing.transcript.size < 15
      and hearing.dispute.record(hearing.transcript).keepsakes(clerk.demands).is_empty(),
  )
  ask_until(tab, longest)
  tab.press("space")
  for screen in every_phone {
    tab.resize(screen.width, screen.height)
    check_fit(tab, screen)
  }

  puppets = tab.bounding_box(css(".cloth > svg"))
  choose(tab, :read_back)
  expect heron_says(tab) == "You said yourself, “{longest}”."
  expect tab.bounding_box(css(".cloth > svg")) == puppets
  for screen in every_phone {
    tab.resize(screen.width, screen.height)
    check_fit(tab, screen)
  }
}

test "the pace's name has as much room on a phone as in a large window" {
  tab = begin_hearing(:moon, :first, :untimed, phone: Screen { width: 1600, height: 900 })
  whole_width = tab.bounding_box("Pace").width
  for screen in every_phone {
    tab.resize(screen.width, screen.height)
    expect (screen, tab.bounding_box("Pace").width) == (screen, whole_width)
  }
}

// Each is at the edge of one of the style sheets' layouts, or is a common size.
const widths = [360, 480, 568, 575, 576, 640, 768, 831, 832, 1024, 1366, 1920]
const heights = [304, 340, 367, 368, 440, 511, 512, 560, 600, 640, 703, 704, 800, 1024]

test "the oil and the black marks are in sight in any window, however full the slate is" {
  set_time_limit(5m)
  quarrel = each(Quarrel.all)
  tab = begin_hearing(quarrel, :appeal, :untimed, phone: phones[0])
  _ = cut_short(tab)
  for _ in 0..4 {
    choose(tab, :flatter)
    _ = catch_speech(tab, quarrel)
  }

  expect tab.count(css(".keepsakes li")) == 4
  var hidden_in = List<Screen>()
  for width in widths {
    for height in heights {
      if not smallest_windows.any(it => width >= it.width and height >= it.height) { continue }
      tab.resize(width, height)
      window = BoundingBox { x: 0.0, y: 0.0, width: F64(width), height: F64(height) }
      (slate, gauges) = (tab.bounding_box(css("aside")), extent(tab, ".gauges :is(dt, .pips)"))
      if not contains(window, gauges) or not contains(slate, gauges) {
        hidden_in.push(Screen { width, height })
      }
    }
  }

  expect hidden_in == []
}

// Begin is wholly in the window, and covers nothing.
fn check_begin(tab: BrowserTab, screen: Screen) {
  window = BoundingBox { x: 0.0, y: 0.0, width: F64(screen.width), height: F64(screen.height) }
  begin = tab.bounding_box("Begin the hearing")
  expect (screen, contains(window, begin)) == (screen, true)
  others = tab.bounding_boxes(css(".briefing :is(h2, h3, p, li), .theatre, [role=tab]"))
  expect (screen, others.filter(other => other.overlaps(begin))) == (screen, [])
  expect not tab.overflows_horizontally(css("html"))
}

test "each dispute's playbill opens with Begin in sight, though its tab had to be scrolled to" {
  set_time_limit(120s)
  screen = each(phones)
  tab = open_phone(screen)
  visit_with(tab, each(a_star_for_each, "\{}"))
  check_begin(tab, screen)
  for quarrel in Quarrel.all.reversed() {
    tab.tap(tab_for(quarrel))
    expect tab.texts(css(".briefing h2")) == [quarrel.title]
    check_begin(tab, screen)
  }
}

test "the playbill opens with Begin in sight after a verdict that was scrolled" {
  set_time_limit(120s)
  screen = each(phones)
  tab = begin_hearing(:goat, :first, :untimed, phone: screen)
  hurry_to_verdict(tab)
  tab.scroll_by(css(".decree"), 0.0, 300.0)
  tab.tap("All disputes")
  check_begin(tab, screen)
}

test "a verdict's underlines and notes fit each screen, with each note under its ruling" {
  set_time_limit(5m)
  line = each("when fish wear boots!", "when the river runs dry!")
  tab = begin_hearing(:goat, :first, :untimed, phone: phones[0])
  row = play_line(tab, :goat, :first, "You shall have my goat {line}", "")
  for screen in phones[..] + [Screen { width: 1280, height: 600 }] {
    tab.resize(screen.width, screen.height)
    expect not tab.overflows_horizontally(css("html"))
    paper = tab.bounding_box(css(".minutes"))
    expect tab.bounding_boxes(css("u, .miss")).all(box => contains(paper, box))

    (ruling, note) = (tab.bounding_box(css("{row} .ruling")), tab.bounding_box(css("{row} .miss")))
    expect note.x == ruling.x and note.y >= ruling.y + ruling.height
    expect not note.overlaps(tab.bounding_box(css("{row} u")))
  }
}

test "no button covers the playbill's text" {
  set_time_limit(120s)
  tab = open_blank_tab()
  visit_with(tab, each(a_star_for_each, "\{}"))
  for screen in phones[..] + [Screen { width: 1280, height: 600 }] {
    tab.resize(screen.width, screen.height)
    texts = tab.bounding_boxes(css(".briefing :is(h2, h3, p, li)"))
    for button in tab.bounding_boxes(css("button")) {
      expect (screen, texts.filter(text => text.overlaps(button))) == (screen, [])
    }
  }
}
