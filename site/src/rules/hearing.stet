// A hearing in progress. The two puppets take turns, and a turn goes by one word at a time.
import ./answers { Answer }
import ./clauses { split_words }
import ./disputes { Dispute }
import ./grammar { understand }
import ./judge { Outcome }
import ./misses { Miss, miss_in, would_concede }
import ./retorts { retort }
import ./rival { next_speech }
import ./transcript { Line, Speaker }
import ./wordings { is_repeat }

pub type Hearing {
  pub readonly dispute: Dispute,
  pub readonly transcript: List<Line> = [],
  pub readonly speaker: Speaker = :player,
  pub readonly outcome: Outcome? = none,

  // Whether the heron's turn has come, and the player has yet to choose her answer.
  pub readonly is_waiting: Bool = false,

  // The speech is private, so that no view can show a word before it's spoken.
  speech: List<Text>,
  pub readonly spoken: Size = 0,

  // What the rival's last line was cut off from saying. It's only for the audience to enjoy.
  pub readonly swallowed: List<Text> = [],
}
  claim @spoken <= @speech.size
  claim if @speaker == :rival {
    @dispute.outcome(@transcript) is none and @speech == next_speech(@dispute, @transcript)
  }

  claim if @speaker == :player and @outcome is none and not @transcript.is_empty() {
    if calls_for_a_choice(@dispute, @transcript) {
      @is_waiting or any answer: Answer { answer.words(@dispute, @transcript) == @speech }
    } else {
      not @is_waiting and @speech == retort(@dispute, @transcript)
    }
  }

  claim if @speaker == :player and @outcome is none and not @is_waiting {
    not is_repeat(@speech, @transcript)
  }

  claim if @is_waiting {
    @speaker == :player and @outcome is none and not @transcript.is_empty() and @speech.is_empty()
  }

  claim if @outcome is not none { @outcome == @dispute.outcome(@transcript) and @spoken == 0 }

  // The player speaks first and last, the turns alternate, and only the rival is ever cut off.
  claim every i, line in @transcript {
    if i % 2 == 0 {
      line.speaker == :player and not line.is_cut_off
    } else {
      line.speaker == :rival
    }
  }
  claim (@transcript.size % 2 == 1) == (@speaker == :rival or @outcome is not none)

  // Each of the rival's lines is the start of the speech that follows from the lines before it.
  claim every i, line in @transcript {
    if line.speaker == :rival { is_from_its_speech(line, @dispute, @transcript[..i]) }
  }

  // The heron never says the same thing twice running.
  claim every i in 2..@transcript.size {
    if i % 2 == 0 { @transcript[i].words != @transcript[i - 2].words }
  }

  // No hearing outlasts its lamp.
  claim @dispute.oil_left(@transcript) >= if @speaker == :rival { 1 } else { 0 }

spec fn is_from_its_speech(line: Line, dispute: Dispute, before: [Line]) -> Bool {
  dispute.outcome(before) is none
    and line.words.size <= next_speech(dispute, before).size
    and line.words == next_speech(dispute, before)[..line.words.size]
}

pub fn Hearing.new(take dispute: Dispute, complaint: Str) -> Hearing {
  claim result.transcript.is_empty() and result.spoken == 0 and result.outcome is none
  claim result.dispute == dispute and result.speech == split_words(complaint)
  claim result.all_words().is_empty()

  Hearing { dispute, speech: split_words(complaint) }
}

// The words of the current turn that have been spoken so far.
pub fn Hearing.words_so_far(self) -> [Text] {
  claim result.size == @spoken and every i, word in result { word == @speech[i] }

  @speech[..@spoken]
}

pub spec fn Hearing.all_words(self) -> [Text] {
  @transcript.flat_map(line => line.words) + @words_so_far()
}

pub fn Hearing.can_interrupt(self) -> Bool { @speaker == :rival and @spoken > 0 }

// Returns none unless this line of the transcript is a miss. Its speech follows from the lines
// before it, so nothing more has to be remembered.
pub fn Hearing.miss_at(self, at: Int) -> Miss? {
  require 0 <= at < @transcript.size
  spec said = @transcript[at].words
  claim if @transcript[at].speaker == :player {
    result is none
  } else {
    speech = next_speech(@dispute, @transcript[..at])
    (result is not none)
        == (not would_concede(@dispute.phrasebook(), speech, said.size)
          and any cut in 0..=speech.size { would_concede(@dispute.phrasebook(), speech, cut) })
      and if result is some(miss) { miss.is_true_of(@dispute.phrasebook(), speech, said.size) }
  }

  // A line that concedes is never called a miss.
  claim if understand(@dispute.phrasebook(), said) is some(:concedes(_)) { result is none }

  // What's underlined was really spoken, and would have been a concession had the line ended there.
  claim if result is some(miss) and miss.concession is some(span) {
    0 <= span.from <= span.to < said.size
      and understand(@dispute.phrasebook(), said[..span.to]) is some(:concedes(_))
  }

  claim never panics

  line = @transcript[at]
  if line.speaker == :player { return none }
  miss_in(@dispute.phrasebook(), next_speech(@dispute, @transcript[..at]), line.words.size)
}

// In an appeal, the player answers each of the rival's lines that doesn't decide it.
fn calls_for_a_choice(dispute: Dispute, transcript: [Line]) -> Bool {
  dispute.round() is :appeal and dispute.outcome(transcript) is none
}

pub fn Hearing.can_choose(self, answer: Answer) -> Bool {
  @is_waiting and answer.words(@dispute, @transcript) is not none
}

pub fn Hearing.choose(edit self, answer: Answer) {
  claim if old @is_waiting and answer.words(@dispute, @transcript) is some(speech) {
    identical(self, Hearing { ..old self, is_waiting: false, speech })
  } else {
    identical(self, old self)
  }

  claim never panics

  if not @is_waiting { return }
  @speech = answer.words(@dispute, @transcript) else return
  @is_waiting = false
}

// Speaks the next word, or ends the turn if there are no more.
pub fn Hearing.advance(edit self) {
  // Each word that's spoken is kept, and no other.
  claim if old @outcome is none and old @spoken < old @speech.size {
    @words_so_far() == old @words_so_far() + [old @speech[@spoken]]
      and @transcript == old @transcript
  } else {
    @all_words() == old @all_words()
  }

  claim @transcript[..old @transcript.size] == old @transcript

  // A turn that runs to its end is one whole line, under its speaker's name. A verdict is final,
  // and only a choice ends a wait.
  claim if old @outcome is not none or old @is_waiting {
    identical(self, old self)
  } else if old @spoken < old @speech.size {
    identical(self, Hearing { ..old self, spoken: old @spoken + 1 })
  } else {
    line = Line { speaker: old @speaker, words: old @speech, is_cut_off: false }
    @transcript == old @transcript + [line]
      and @spoken == 0
      and (line.speaker == :player or @swallowed.is_empty())
      and @is_waiting == (line.speaker == :rival and calls_for_a_choice(@dispute, @transcript))
  }

  claim @dispute == old @dispute
  claim never panics

  if @outcome is not none or @is_waiting { return }
  if @spoken < @speech.size { @spoken += 1 } else { @end_turn() }
}

pub fn Hearing.interrupt(edit self) {
  claim @all_words() == old @all_words()
  claim if old @speaker == :rival and old @spoken > 0 {
    @transcript.size == old @transcript.size + 1
      and @transcript[..old @transcript.size] == old @transcript
      and @transcript.last() is some(line)
      and line.speaker == :rival
      and line.words == old @words_so_far()
      and line.words + @swallowed == old @speech
      and line.is_cut_off == not @swallowed.is_empty()
      and @spoken == 0
      and @dispute == old @dispute
      and @is_waiting == (@dispute.round() is :appeal and @dispute.outcome(@transcript) is none)
  } else {
    identical(self, old self)
  }

  claim never panics

  if @can_interrupt() { @end_turn() }
}

fn Hearing.end_turn(edit self) {
  proved require @outcome is none and not @is_waiting
  proved require @speaker == :rival or @spoken == @speech.size

  line = Line { speaker: @speaker, words: @words_so_far(), is_cut_off: @spoken < @speech.size }
  @transcript.push(line)
  if @speaker == :rival {
    @swallowed = @speech[@spoken..]
    @speaker = :player
    @is_waiting = calls_for_a_choice(@dispute, @transcript)
    @speech = if @is_waiting { [] } else { retort(@dispute, @transcript) }
  } else if @dispute.outcome(@transcript) is some(outcome) {
    @outcome = outcome
  } else {
    @speaker = :rival
    @speech = next_speech(@dispute, @transcript)
  }

  @spoken = 0
}
