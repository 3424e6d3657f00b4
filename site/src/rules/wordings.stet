// The heron has at least two ways to say each thing, so that she never has to repeat herself.
import ./clauses { split_words }
import ./recipes { pick }
import ./transcript { Line, dice }

pub data Wordings { choices: List<List<Text>> } where choices.size >= 2 and choices[0] != choices[1]

pub fn Wordings.new(texts: [Str]) -> Wordings { Wordings { choices: texts.map(split_words) } }

pub fn Wordings.pick_anew(self, transcript: [Line]) -> List<Text> {
  claim @choices.has(result) and not is_repeat(result, transcript)
  claim never panics

  var rng = dice(transcript)
  fresh = @choices.filter(words => not is_repeat(words, transcript))
  pick(fresh, edit rng)
}

// Whether these words were the heron's last line, which is the one before the rival's.
pub fn is_repeat(words: [Text], transcript: [Line]) -> Bool {
  transcript.size >= 2
    and transcript[transcript.size - 2].speaker == :player
    and transcript[transcript.size - 2].words == words
}
