// Whole hearings with generated presses and answers, which are played without the page.
import ../clerk { Clerk, NearMiss }
import ../helpers/noting { as_noted }
import ../rules/answers { Answer }
import ../rules/clauses { Meaning, join_words }
import ../rules/disputes { Move, Round }
import ../rules/hearing { Hearing }
import ../rules/honors { Honor }
import ../rules/quotations { unspent_keepsakes }
import ../rules/temper { temper }
import ./quarrels { Quarrel }
import ./rulings { split_preface }

test "any presses lead to a verdict, on a transcript of just what was spoken" (
  quarrel: Quarrel,
  round: Round,
  waits: List<u8>,
) {
  dispute = quarrel.dispute(round)
  var hearing = Hearing(dispute, dispute.complaints[0]), spoken = List<Text>()
  for wait in waits.map(it => Int(it) % 32) + [1000] {
    for step in 0..wait {
      hearing.choose(Answer.all[step % Answer.all.size])
      hearing.advance()
      if hearing.words_so_far().last() is some(word) { spoken.push(word) }
    }

    hearing.interrupt()
  }

  expect hearing.outcome is not none
  expect hearing.transcript.flat_map(line => line.words) == spoken
}

// Presses at random seldom land on a concession, so most of these aim for one.
type Press = on_cue | on_last_cue | early | late | at_word(u8) | absent

// Returns how many words the rival gets out, given the ruling that each cut would have.
fn words_before(press: Press, cuts: [Meaning?]) -> Int {
  cue = cuts.find_where(it => it is some(:concedes(_))) else 0
  match press {
    :on_cue => cue + 1
    :on_last_cue => (cuts.find_last_where(it => it is some(:concedes(_))) else cuts.size - 1) + 1
    :early => max(cue, 1)
    :late => min(cue + 2, cuts.size)
    :at_word(word) => Int(word) % cuts.size + 1
    :absent => cuts.size
  }
}

// Lets a copy of the hearing run on, to find out what the rival means to say.
fn whole_speech(hearing: Hearing) -> List<Text> {
  var polite = copy hearing
  while polite.speaker == :rival { polite.advance() }
  polite.transcript[hearing.transcript.size].words
}

fn fitting_prefaces(clerk: Clerk) -> List<Text> {
  last = clerk.entries.last() else return ["Listen well, bird!", "Hear me, Judge!"]
  if last.ruling is some(:concedes(point)) {
    return ["Never mind", "Wait! Forget", "Enough about"].map(it => "{it} {point.subject}!")
  }

  if last.text.ends_with("!") { return ["And another thing!", "Mark this too!"] }
  ["Let me finish!", "Will you let me finish?", "Now, where was I?"]
}

// Wherever it's cut, a speech neither retracts what doesn't stand nor offers a demand that does.
// The first one offers the prize.
fn check_speech(clerk: Clerk, speech: [Text], cuts: [Meaning?]) {
  expect fitting_prefaces(clerk).has(split_preface(join_words(speech)).0)
  expect cuts.last() is some(some(_))
  if clerk.entries.is_empty() { expect cuts.has(some(:concedes(clerk.demands[0]))) }
  for ruling in cuts {
    if ruling is some(:retracts(point)) { expect clerk.standing.has(point) }
    if ruling is some(:concedes(point)) and clerk.demands.has(point) {
      expect not clerk.standing.has(point)
    }
  }
}

// In an appeal, each speech after the first is the one that the heron's answer called for.
fn check_move(clerk: Clerk, answer: Answer, cuts: [Meaning?]) {
  conceded = cuts.filter_map(it => if it is some(:concedes(point)) { some(point) } else { none })
  made = if conceded.any(point => clerk.demands.has(point)) {
    Move.argue
  } else if not conceded.is_empty() {
    Move.digress
  } else {
    match cuts[cuts.size - 1] {
      some(:retracts(point)) => {
        expect clerk.entries.last()?.ruling == some(:concedes(point))
        Move.retract
      }
      some(:accuses) => Move.accuse
      else => Move.bluster
    }
  }

  expect made == clerk.move_after(answer)
}

fn check_record(clerk: Clerk, hearing: Hearing) {
  (dispute, lines) = (hearing.dispute, hearing.transcript)
  record = dispute.record(lines)
  expect hearing.outcome == clerk.outcome()
  expect record.concessions() == clerk.standing
  expect record.keepsakes(dispute.demands) == clerk.keepsakes()
  expect unspent_keepsakes(dispute, lines) == clerk.unspent()
  expect record.black_marks() == clerk.accusations().size
  expect (dispute.oil_left(lines), temper(lines)) == (clerk.oil, clerk.temper)
  expect Honor.all.filter(honor => honor.is_earned(dispute, lines)) == clerk.honors()
  if lines is [.., before, _, latest] { expect latest.text() != before.text() }
}

test "after every line, the rival and the judge agree with a clerk who reads the transcript" (
  quarrel: Quarrel,
  round: Round,
  complaint: u8,
  presses: List<Press>,
  habit: Press,
  answers: [Answer; 11],
) {
  dispute = quarrel.dispute(round)
  var hearing = Hearing(dispute, dispute.complaints[Int(complaint) % dispute.complaints.size])
  var clerk = Clerk(quarrel, round), misses: List<NearMiss?> = [none]
  expect dispute.demands == clerk.demands
  loop {
    is_asked = round is :appeal and not clerk.entries.is_empty() and clerk.outcome() is none
    expect hearing.is_waiting == is_asked
    expect hearing.can_choose(:read_back) == (is_asked and not clerk.unspent().is_empty())

    // With nothing to read back, she flatters, which is how keepsakes are got.
    var answer = answers[clerk.entries.size % answers.size]
    if not hearing.can_choose(answer) { answer = :flatter }
    if is_asked {
      expect answer.provokes(dispute, hearing.transcript) == clerk.move_after(answer)
    }

    hearing.choose(answer)

    while hearing.speaker == :player and hearing.outcome is none { hearing.advance() }
    if answer is :read_back {
      expect hearing.transcript.last()?.text() == clerk.read_back()
    }

    check_record(clerk, hearing)
    if hearing.outcome is not none { break }

    speech = whole_speech(hearing)
    cuts = List.filled_by(speech.size, at => clerk.key.ruling_on(join_words(speech[..at + 1])))
    check_speech(clerk, speech, cuts)
    if is_asked { check_move(clerk, answer, cuts) }

    count = words_before(presses.get(clerk.entries.size) else habit, cuts)
    for _ in 0..count { hearing.advance() }
    hearing.interrupt()
    line = join_words(speech[..count]) + if count < speech.size { "—" } else { "!" }
    expect hearing.transcript.last()?.text() == line
    clerk.note(line)
    misses.extend([clerk.near_miss(line, speech[count..]), none])
  }

  for at, line in hearing.transcript {
    expect as_noted(hearing.miss_at(at), line.words) == misses[at]
  }
}
