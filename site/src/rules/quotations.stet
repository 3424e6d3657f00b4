// The heron spends a keepsake by reading it back. Nothing else keeps count: it's spent once the
// transcript has her quoting a line that conceded it.
import ./clauses { Clause, Point, words_of }
import ./disputes { Dispute }
import ./grammar { parse }
import ./transcript { Line }

const lead_in: List<Text> = ["You", "said", "yourself,"]

pub fn is_quotation(words: [Text]) -> Bool {
  words.size > lead_in.size and words[..lead_in.size] == lead_in
}

// The heron's words as she spends the first unspent keepsake, or none if there's none to spend.
pub fn read_back(dispute: Dispute, transcript: [Line]) -> List<Text>? {
  keepsake = try unspent_keepsakes(dispute, transcript).first()
  cited = try dispute.record(transcript).evidence(keepsake)
  quotation(dispute.phrasebook(), transcript[cited].words)
}

// These are in the slate's order.
pub fn unspent_keepsakes(dispute: Dispute, transcript: [Line]) -> List<Point> {
  spent = spent_points(dispute, transcript)
  dispute.record(transcript).keepsakes(dispute.demands).filter(point => not spent.has(point))
}

pub fn spent_points(dispute: Dispute, transcript: [Line]) -> List<Point> {
  phrasebook = dispute.phrasebook()
  var spent = List<Point>()
  for at, meaning in dispute.record(transcript).meanings {
    if meaning is some(:concedes(point))
        and is_quoted(phrasebook, transcript[at].words, transcript) {
      spent.push(point)
    }
  }

  spent
}

fn is_quoted(phrasebook: [Clause], said: [Text], transcript: [Line]) -> Bool {
  words = quotation(phrasebook, said) else return false
  transcript.any(line => line.speaker == :player and line.words == words)
}

// Quotes a statement without its opening exclamation.
fn quotation(phrasebook: [Clause], said: [Text]) -> List<Text>? {
  clauses = try parse(phrasebook, said)
  main = try clauses.find_where(clause => clause.role is not :preface)
  lead_in + in_quotation_marks(clauses[main..].flat_map(clause => clause.words))
}

fn in_quotation_marks(words: [Text]) -> List<Text> {
  List.filled_by(words.size, at => {
    opening = if at == 0 { "“" } else { "" }
    closing = if at == words.size - 1 { "”" } else { "" }
    "{opening}{words[at]}{closing}"
  })
}
