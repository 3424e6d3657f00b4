// A transcript is a list of lines. It holds bare words, with no trace of what they were meant to
// mean or of how they would have gone on.
import random { Rng }
import ./clauses { join_words }

pub type Speaker = player | rival

pub data Line { speaker: Speaker, words: List<Text>, is_cut_off: Bool }

pub fn Line.ending(self) -> Str {
  if @is_cut_off { "—" } else if @speaker == :rival { "!" } else { "." }
}

pub fn Line.text(self) -> Text { join_words(@words) + @ending() }

pub fn rival_turns(transcript: [Line]) -> Size { transcript.count(line => line.speaker == :rival) }

// The position of the rival's last line, or none before the first.
pub fn last_rival_line(transcript: [Line]) -> Int? {
  transcript.find_last_where(line => line.speaker == :rival)
}

// Random numbers that depend on nothing but the words so far.
pub fn dice(transcript: [Line]) -> Rng {
  var hash: u32 = 0
  for line in transcript {
    for byte in line.text().bytes { hash = hash *% 31 +% u32(byte) }
  }

  random.new(hash)
}
