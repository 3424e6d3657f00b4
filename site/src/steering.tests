// Steers a hearing in the page to a chosen speech. The rival's words follow from the transcript, so
// the interruptions that lead there can be found by rehearsing without the page.
import random
import test_tabs { BrowserTab, css }
import ./disputes/quarrels { Quarrel }
import ./playing { caption, is_rival_speaking, wait_until }
import ./rules/clauses { Clause, join_words }
import ./rules/grammar { understand }
import ./rules/hearing { Hearing }
import ./rules/rival { next_speech }

fn first_concession(phrasebook: [Clause], speech: [Text]) -> Int? {
  for count in 1..=speech.size {
    if understand(phrasebook, speech[..count]) is some(:concedes(_)) { return count }
  }

  none
}

// Returns how many words to allow in each of the speeches before one that's wanted.
fn rehearse(opening: Hearing, is_wanted: fn(Str) -> Bool) -> List<Int> {
  phrasebook = opening.dispute.phrasebook()
  var rng = random.new(1)
  for _ in 0..20_000 {
    var hearing = copy opening, cuts = List<Int>()
    loop {
      while hearing.speaker == :player and hearing.outcome is none { hearing.advance() }
      if hearing.outcome is not none { break }
      speech = next_speech(hearing.dispute, hearing.transcript)
      if is_wanted(join_words(speech)) { return cuts }

      // Cuts at random seldom land on a concession, so half of them aim for one.
      var count = 1 + rng.below(speech.size)
      if rng.below(2) == 0 { count = first_concession(phrasebook, speech) else count }
      for _ in 0..count { hearing.advance() }
      hearing.interrupt()
      cuts.push(count)
    }
  }

  panic("no rehearsal reached that speech")
}

// Takes a hearing that has just begun, and leaves it untimed, at the first word of a wanted speech.
pub fn steer_to(tab: BrowserTab, quarrel: Quarrel, is_wanted: fn(Str) -> Bool) {
  tab.type("Pace", "Untimed")
  wait_until(() => tab.texts(css(".retort")).join("").ends_with("."))
  complaint = tab.texts(css(".retort"))[0].strip_suffix(".") else never
  for count in rehearse(Hearing(quarrel.dispute(), complaint), is_wanted) {
    wait_until(() => is_rival_speaking(tab))
    for _ in 1..count { tab.press("n") }
    tab.press("space")
  }

  wait_until(() => is_rival_speaking(tab))
}

// At the untimed pace, asks for words until the rival's latest are these.
pub fn ask_until(tab: BrowserTab, cue: Str) {
  while not caption(tab).ends_with(cue) {
    expect is_rival_speaking(tab)
    tab.press("n")
  }
}
