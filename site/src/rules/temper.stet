// How heated the rival is, which sets the pace and decides what a prod provokes.
import ./transcript { Line }

pub const hottest_temper = 4

// Each interruption heats the rival by one degree, and each finished speech cools by two.
pub fn temper(transcript: [Line]) -> Int {
  claim 0 <= result <= 4

  var heat = 0
  for line in transcript {
    if line.speaker == :player { continue }
    heat = if line.is_cut_off { min(heat + 1, hottest_temper) } else { max(heat - 2, 0) }
  }

  heat
}
