// The longest things that anyone can say, on each phone.
import test_tabs { css }
import ../clerk { Clerk }
import ../disputes/quarrels { Quarrel }
import ../disputes/rulings { AnswerKey }
import ../helpers/measuring { check_fit, every_phone, phones }
import ../helpers/playing { ask_until, choose, wait_until }
import ../helpers/reading { caption, heron_says, is_rival_speaking, is_waiting }
import ../helpers/starting { begin_hearing }
import ../helpers/steering { steer_from, understudy }
import ../rules/clauses { join_words }
import ../rules/disputes { Round }

with test_tabs

table longest_speech(quarrel: Quarrel) -> Str {
  :goat   => "Enough about my foolishness! The one who opened your gate was me in your feverish dreams"
  :teapot => "Enough about your genius! Naturally you shall have your teapot with great pleasure after the mountain takes a bow"
  :bell   => "Enough about the statue! By official decree you may have the bell with great pleasure after the mountain takes a bow"
  :moon   => "Enough about my swimming! I will not return the moon a minute later than supper, provided that fish wear boots"
}

test "no dispute can build a longer speech than those that are tried on a phone" {
  quarrel = each(Quarrel.all)
  longest = Quarrel.all.map(it => longest_speech(it).size).max() else never
  for preface in quarrel.dispute(:appeal).phrasebook().filter(clause => clause.role is :preface) {
    for statement, _ in AnswerKey(quarrel, :appeal).statements {
      expect "{join_words(preface.words)} {statement}".size <= longest
    }
  }
}

test "a dispute's longest speech fits each phone, with its ruling and the heron's answer" {
  set_time_limit(5m)

  // An appeal leaves the stage less room, so it's tried too, with the longest speech of all.
  (quarrel, round) = each(Quarrel.all.map(it => (it, Round.first)) + [(Quarrel.bell, Round.appeal)])
  is_cut = each(false, true)
  key = AnswerKey(quarrel)
  tab = begin_hearing(quarrel, round, :untimed, phone: phones[0])

  // The heron's whole answer shows only if the hearing goes on, so the lamp can't be on its last
  // drop.
  _ = steer_from(
    tab,
    understudy(tab, quarrel, round),
    [:flatter, :read_back],
    (hearing, speech) => speech == longest_speech(quarrel)
      and hearing.dispute.oil_left(hearing.transcript) > 1,
  )
  while is_rival_speaking(tab) {
    tab.press(
      if is_cut and key.ruling_on(caption(tab)) is some(:concedes(_)) { "space" } else { "n" }
    )
  }

  if is_waiting(tab) { choose(tab, :flatter) }
  wait_until(() => heron_says(tab).ends_with("."))
  for screen in every_phone {
    tab.resize(screen.width, screen.height)
    check_fit(tab, screen)

    // A word that is this high is in type of at least 16 pixels.
    expect tab.bounding_boxes(css(".said .word, .swallowed s")).all(box => box.height >= 18.0)
  }
}

test "a dispute's longest quotation fits each phone, in the room that's kept for it" {
  set_time_limit(5m)
  quarrel = each(Quarrel.all)
  clerk = Clerk(quarrel, :appeal)
  longest = clerk.key.statements.keys()
      .filter(
        it => clerk.key.ruling_on(it) is some(:concedes(point)) and not clerk.demands.has(point)
      )
      .max_by(it => it.size)
    else never

  tab = begin_hearing(quarrel, :appeal, :untimed, phone: phones[0])
  _ = steer_from(
    tab,
    understudy(tab, quarrel, :appeal),
    [:flatter],
    (hearing, speech) => speech.contains(longest)
      and hearing.transcript.size < 15
      and hearing.dispute.record(hearing.transcript).keepsakes(clerk.demands).is_empty(),
  )
  ask_until(tab, longest)
  tab.press("space")
  for screen in every_phone {
    tab.resize(screen.width, screen.height)
    check_fit(tab, screen)
  }

  puppets = tab.bounding_box(css(".cloth > svg"))
  choose(tab, :read_back)
  expect heron_says(tab) == "You said yourself, “{longest}”."
  expect tab.bounding_box(css(".cloth > svg")) == puppets
  for screen in every_phone {
    tab.resize(screen.width, screen.height)
    check_fit(tab, screen)
  }
}
