// The player's puppet answers each speech. Its lines are on the record, but never count.
import ./clauses { Meaning, split_words }
import ./disputes { Dispute }
import ./recipes { pick }
import ./transcript { Line, dice }

pub fn retort(dispute: Dispute, transcript: [Line]) -> List<Text> {
  proved require not transcript.is_empty()

  // It's an answer to the line that has just ended.
  claim dispute.record(transcript).meanings.last() is some(latest)
    and any answer in answers_to(latest) { result == split_words(answer) }
  claim not is_repeat(result, transcript)

  meaning = dispute.record(transcript).meanings[transcript.size - 1]
  pick_anew(answers_to(meaning).map(split_words), transcript)
}

// Whether these words were the heron's last line.
pub fn is_repeat(words: [Text], transcript: [Line]) -> Bool {
  transcript.last_where(line => line.speaker == :player) is some(last) and last.words == words
}

pub fn pick_anew(choices: [List<Text>], transcript: [Line]) -> List<Text> {
  claim choices.has(result) and not is_repeat(result, transcript)

  var rng = dice(transcript)
  pick(choices.filter(words => not is_repeat(words, transcript)), edit rng)
}

fn answers_to(meaning: Meaning?) -> List<Str> {
  match meaning {
    some(:concedes(point)) => match point.kind {
      :promise => ["I accept, with thanks", "How very generous", "Oh, I couldn't. But I shall"]
      :admission => [
        "I hope the judge caught that",
        "How brave of you to say so",
        "Well, well, well",
      ]
      :compliment => ["Why, thank you", "Stop, I am blushing", "I had no idea you felt that way"]
    }
    some(:retracts(_)) => ["Then you will say it again", "Easy come, easy go"]
    some(:accuses) => ["That is an outrage", "I can explain, Judge"]
    some(:refuses) => ["That may be a long wait", "It began so well"]
    some(:denies) => ["We shall see about that", "A likely story"]
    some(:insults) => ["Charming as ever", "I have heard worse from frogs"]
    none => ["Pardon me, a fishbone", "Sorry, do go on", "Oh, it has slipped my mind"]
  }
}
