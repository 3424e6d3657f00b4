// The heron spends a keepsake by reading it back. Nothing else keeps count: it's spent once the
// transcript has her quoting a line that conceded it.
import ./clauses { Clause, Point }
import ./disputes { Dispute }
import ./grammar { is_preface_size, preface_size, understand }
import ./transcript { Line }

const lead_in: List<Text> = ["You", "said", "yourself,"]

pub fn is_quotation(words: [Text]) -> Bool {
  words.size >= lead_in.size and words[..lead_in.size] == lead_in
}

// The heron's words as she spends the first unspent keepsake, or none if there's none to spend.
pub fn read_back(dispute: Dispute, transcript: [Line]) -> List<Text>? {
  spec unspent = unspent_keepsakes(dispute, transcript)
  claim (result is none) == unspent.is_empty()

  // She quotes the line that the judge would cite, which is the rival's own.
  claim if result is some(words) {
    dispute.record(transcript).evidence(unspent[0]) is some(line)
      and transcript[line].speaker == :rival
      and quotation(dispute.phrasebook(), transcript[line].words) == words
  }

  // They're words that she has never said before.
  claim if result is some(words) {
    is_quotation(words)
      and every line in transcript { line.speaker == :rival or line.words != words }
  }

  keepsake = try unspent_keepsakes(dispute, transcript).first()
  cited = try dispute.record(transcript).evidence(keepsake)
  quotation(dispute.phrasebook(), transcript[cited].words)
}

// Once she has read a keepsake back, nothing that anyone says afterward renews it.
pub proof fn a_keepsake_is_read_back_only_once(dispute: Dispute, before: [Line], after: [Line]) {
  require before.size < after.size, after[..before.size] == before
  require after[before.size].speaker == :player
  require read_back(dispute, before) == after[before.size].words

  claim not unspent_keepsakes(dispute, after).has(unspent_keepsakes(dispute, before)[0])
}

// These are in the slate's order.
pub fn unspent_keepsakes(dispute: Dispute, transcript: [Line]) -> List<Point> {
  claim every point: Point {
    result.has(point)
      == (dispute.record(transcript).holds(point)
        and not dispute.demands.has(point)
        and not spent_points(dispute, transcript).has(point))
  }

  spent = spent_points(dispute, transcript)
  dispute.record(transcript).keepsakes(dispute.demands).filter(point => not spent.has(point))
}

pub fn spent_points(dispute: Dispute, transcript: [Line]) -> List<Point> {
  claim every point: Point {
    result.has(point) == any at in 0..transcript.size {
      dispute.record(transcript).meanings[at] == some(:concedes(point))
        and is_quoted(dispute.phrasebook(), transcript[at].words, transcript)
    }
  }

  phrasebook = dispute.phrasebook()
  var spent = List<Point>()
  for at, meaning in dispute.record(transcript).meanings {
    if meaning is some(:concedes(point))
        and is_quoted(phrasebook, transcript[at].words, transcript) {
      spent.push(point)
    }
  }

  spent
}

fn is_quoted(phrasebook: [Clause], said: [Text], transcript: [Line]) -> Bool {
  words = quotation(phrasebook, said)
  transcript.any(line => line.speaker == :player and line.words == words)
}

// Quotes a statement without its preface.
fn quotation(phrasebook: [Clause], said: [Text]) -> List<Text> {
  // It's all the rest of the line, word for word, and only prefaces are left out.
  claim if understand(phrasebook, said) is not none {
    any size in 0..=said.size {
      is_preface_size(phrasebook, said, size)
        and result == lead_in + in_quotation_marks(said[size..])
    }
  }

  claim is_quotation(result)

  lead_in + in_quotation_marks(said[preface_size(phrasebook, said)..])
}

fn in_quotation_marks(words: [Text]) -> List<Text> {
  claim result.size == words.size
  claim every at in 1..words.size - 1 { result[at] == words[at] }
  claim if words is [only] { result[0] == "“{only}”" }
  claim if words is [first, .., last] {
    result[0] == "“{first}" and result[words.size - 1] == "{last}”"
  }

  List.filled_by(words.size, at => {
    left_mark = if at == 0 { "“" } else { "" }
    right_mark = if at == words.size - 1 { "”" } else { "" }
    "{left_mark}{words[at]}{right_mark}"
  })
}
