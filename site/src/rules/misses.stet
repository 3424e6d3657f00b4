// What the player nearly had. A cut is the number of words that it lets the rival say.
import ./clauses { Clause }
import ./grammar { parse, understand }

// How many words a line ended from its best cut, and which of its words are the concession. If it
// ended too early, it has no such words.
pub data Miss { words_off: Int, concession: Span? }

pub data Span { from: Int, to: Int }

// Returns none unless a line that ended at this cut of the speech is a miss.
pub fn miss_in(phrasebook: [Clause], speech: [Text], ended: Size) -> Miss? {
  require ended <= speech.size

  if concedes(phrasebook, speech[..ended]) { return none }
  best = try best_cut(phrasebook, speech, ended)

  // The transcript can't show words that were never spoken.
  if best > ended { return Miss { words_off: best - ended, concession: none } }
  from = opening_size(phrasebook, speech[..best])
  Miss { words_off: ended - best, concession: Span { from, to: best } }
}

fn concedes(phrasebook: [Clause], words: [Text]) -> Bool {
  understand(phrasebook, words) is some(:concedes(_))
}

fn best_cut(phrasebook: [Clause], speech: [Text], ended: Size) -> Int? {
  var best: Int? = none
  for cut in 1..=speech.size {
    if best is some(earlier) and (earlier - ended).abs() <= (cut - ended).abs() { continue }
    if concedes(phrasebook, speech[..cut]) { best = cut }
  }

  best
}

// How many of a statement's words are its opening exclamation.
fn opening_size(phrasebook: [Clause], statement: [Text]) -> Int {
  clauses = parse(phrasebook, statement) else never
  main = clauses.find_where(clause => clause.role is not :preface) else never
  clauses[..main].flat_map(clause => clause.words).size
}
