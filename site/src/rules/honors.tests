import ../disputes/quarrels { Quarrel }
import ./grammar { understand }
import ./hearing { Hearing }
import ./rival { next_speech }

// Cuts each speech where it concedes something, or else at once, but lets those at `lapses` finish.
fn honors_for(dispute: Dispute, complaint: Str, lapses: [Int]) -> List<Honor> {
  phrasebook = dispute.phrasebook()
  var hearing = Hearing(dispute, complaint)
  for turn in 0..=dispute.full_lamp() {
    while hearing.speaker == :player and hearing.outcome is none { hearing.advance() }
    if hearing.outcome is not none { break }

    speech = next_speech(dispute, hearing.transcript)
    var cut = 1
    for count in 1..=speech.size {
      if understand(phrasebook, speech[..count]) is some(:concedes(_)) { cut = count }
    }

    for _ in 0..(if lapses.has(turn) { speech.size } else { cut }) { hearing.advance() }
    hearing.interrupt()
  }

  Honor.all.filter(honor => honor.is_earned(dispute, hearing.transcript))
}

test "a perfect player earns every star, in every dispute and from every complaint" {
  dispute = each(Quarrel.all).dispute()
  for complaint in dispute.complaints { expect honors_for(dispute, complaint, []) == Honor.all }
}

test "each kind of lapse costs its own star" {
  (goat, teapot) = (Quarrel.goat.dispute(), Quarrel.teapot.dispute())
  expect honors_for(goat, "Hello", [0]) == Honor.all
  expect honors_for(goat, "Hello", [0, 2]) == [:victory, :collector]
  expect honors_for(goat, "Hello", [1]) == [:victory, :spotless]
  expect honors_for(teapot, "Hello", [1]) == [:victory, :collector]
  expect honors_for(teapot, "Hello", [1, 5]).is_empty()
}
