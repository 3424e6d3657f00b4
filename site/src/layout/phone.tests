// A hearing on a phone, played by touch.
import test_tabs { BrowserTab, css, wait }
import ../clerk { Clerk }
import ../disputes/rulings { split_preface }
import ../helpers/measuring { check_fit, every_phone, phones, short_phones }
import ../helpers/playing { cut_short, wait_until }
import ../helpers/reading {
  button_for, caption, heron_says, is_over, is_rival_speaking, is_waiting,
}
import ../helpers/starting { Screen, begin_hearing }
import ../rules/answers { Answer }
import ../rules/disputes { Round }

with test_tabs

test "the moon's black marks and unspent keepsakes are in sight on a short phone" {
  set_time_limit(120s)
  (screen, round) = (each(short_phones), each(Round.all))
  tab = begin_hearing(:moon, round, :untimed, phone: screen)
  wait_until(() => is_rival_speaking(tab))
  check_fit(tab, screen)
  _ = cut_short(tab)
  wait(500ms)
  check_fit(tab, screen)
  expect tab.count(css(".demands li")) == 4 and tab.name_of(css(".marks .pips")) == "0 of 2"
  if round is :appeal {
    expect is_waiting(tab) and tab.texts(css(".unspent")) == ["0 unspent"]
  }

  // The page has nowhere to scroll to.
  stage = tab.bounding_box(css(".theatre"))
  tab.scroll_by(css(".theatre"), 100.0, 100.0)
  expect tab.bounding_box(css(".theatre")) == stage
}

fn hear_heron(tab: BrowserTab, screen: Screen) {
  var checked: Text? = none
  wait_until(() => {
    if is_rival_speaking(tab) or is_over(tab) { return true }
    words = heron_says(tab)
    if checked != words { check_fit(tab, screen) }
    checked = words
    false
  })
}

// Plays the moon's hearing by touch, and checks the fit after every word. It catches each
// concession, stops each retraction and takes the clerk's advice. Returns the answers that it gave.
fn play_by_touch(tab: BrowserTab, screen: Screen, round: Round) -> Set<Answer> {
  var clerk = Clerk(:moon, round), given = Set<Answer>()
  frames = tab.bounding_boxes(css(".controls, .cloth > svg"))
  expect tab.is_visible(css(".marks .pips"))
  hear_heron(tab, screen)
  while not is_over(tab) {
    while is_rival_speaking(tab) {
      check_fit(tab, screen)
      is_cue = clerk.key.ruling_on(caption(tab)) is some(:concedes(_))
        or ["My foolish", "What I", "My kind"].has(split_preface(caption(tab)).1)
      tab.tap(if is_cue { "Interrupt!" } else { "Next word" })
    }

    clerk.note(caption(tab))
    if is_waiting(tab) { wait(500ms) }
    expect tab.bounding_boxes(css(".controls, .cloth > svg")) == frames
    if is_waiting(tab) {
      check_fit(tab, screen)
      answer = clerk.advice()
      tab.tap(button_for(answer))
      given.add(answer)
      if answer is :read_back { _ = clerk.read_back() }
    }

    hear_heron(tab, screen)
  }

  given
}

test "a whole hearing is played on a phone by touch, with everything in sight after every word" {
  set_time_limit(5m)
  screen = each(phones[..] + short_phones)
  tab = begin_hearing(:moon, :first, :untimed, phone: screen)
  expect play_by_touch(tab, screen, :first).size == 0
  expect tab.texts(css(".honors .earned")) == ["Win the dispute", "Win with two keepsakes"]
  expect tab.count(css(".findings b", text: "You stand accused.")) == 1
}

test "a whole appeal is played on a phone by touch, with everything in sight after every word" {
  set_time_limit(5m)
  screen = each(phones[..] + short_phones)
  tab = begin_hearing(:moon, :appeal, :untimed, phone: screen)
  expect tab.name_of(css(".oil .pips")) == "11 of 11"
  expect play_by_touch(tab, screen, :appeal).size == 3
  expect tab.texts(css(".decree")) == ["The judge finds for you!"]
}

test "a second tap where Interrupt was chooses nothing, and nor does a tap on the stage" {
  set_time_limit(120s)
  tab = begin_hearing(:moon, :appeal, :untimed, phone: each(phones))
  wait_until(() => is_rival_speaking(tab))
  width = tab.bounding_box("Interrupt!").width
  tab.tap("Interrupt!")
  wait(200ms)
  tab.finger_down(css(".controls"), width / 2.0, 20.0)
  wait(each(0ms, 400ms))
  tab.finger_up()
  wait(1s)
  tab.tap(css(".theatre"))
  wait(1m)
  expect is_waiting(tab) and heron_says(tab) == ""
}

test "the pace's name has as much room on a phone as in a large window" {
  tab = begin_hearing(:moon, :first, :untimed, phone: Screen { width: 1600, height: 900 })
  whole_width = tab.bounding_box("Pace").width
  for screen in every_phone {
    tab.resize(screen.width, screen.height)
    expect (screen, tab.bounding_box("Pace").width) == (screen, whole_width)
  }
}

test "a change of pace leaves the speech in sight on a phone that's held sideways" {
  tab = begin_hearing()
  tab.resize(844, 390)
  wait_until(() => is_rival_speaking(tab))
  tab.type("Pace", "Gentle")
  expect tab.bounding_box(css(".speech")).y >= 0.0
}
