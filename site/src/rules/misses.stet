// What the player nearly had. A cut is the number of words that it lets the rival say.
import ./clauses { Clause }
import ./grammar { is_preface_size, preface_size, understand }

// How many words a line ended from its best cut, and which of its words are the concession. If it
// ended too early, it has no such words.
pub data Miss { words_off: Int, concession: Span? }

pub data Span { from: Int, to: Int }

pub spec fn would_concede(phrasebook: [Clause], speech: [Text], cut: Int) -> Bool {
  0 <= cut <= speech.size and understand(phrasebook, speech[..cut]) is some(:concedes(_))
}

// No other cut that concedes is nearer to where the line ended, or as near and earlier.
spec fn is_best_cut(phrasebook: [Clause], speech: [Text], ended: Int, best: Int) -> Bool {
  would_concede(phrasebook, speech, best) and every cut in 0..=speech.size {
    if would_concede(phrasebook, speech, cut) {
      (best - ended).abs() < (cut - ended).abs()
        or ((best - ended).abs() == (cut - ended).abs() and best <= cut)
    }
  }
}

// A line that went past its best cut has the concession, and one that stopped short of it doesn't.
pub spec fn Miss.is_true_of(self, phrasebook: [Clause], speech: [Text], ended: Int) -> Bool {
  @words_off >= 1 and match @concession {
    some(span) => span.to == ended - @words_off
      and is_best_cut(phrasebook, speech, ended, span.to)
      and is_preface_size(phrasebook, speech[..span.to], span.from)
    none => is_best_cut(phrasebook, speech, ended, ended + @words_off)
  }
}

// Returns none unless a line that ended at this cut of the speech is a miss.
pub fn miss_in(phrasebook: [Clause], speech: [Text], ended: Size) -> Miss? {
  require ended <= speech.size
  claim (result is not none)
    == (not would_concede(phrasebook, speech, ended)
      and any cut in 0..=speech.size { would_concede(phrasebook, speech, cut) })
  claim if result is some(miss) { miss.is_true_of(phrasebook, speech, ended) }
  claim never panics

  if concedes(phrasebook, speech[..ended]) { return none }
  best = try best_cut(phrasebook, speech, ended)

  // The transcript can't show words that were never spoken.
  if best > ended { return Miss { words_off: best - ended, concession: none } }
  from = preface_size(phrasebook, speech[..best])
  Miss { words_off: ended - best, concession: Span { from, to: best } }
}

fn concedes(phrasebook: [Clause], words: [Text]) -> Bool {
  understand(phrasebook, words) is some(:concedes(_))
}

fn best_cut(phrasebook: [Clause], speech: [Text], ended: Size) -> Int? {
  claim match result {
    some(cut) => is_best_cut(phrasebook, speech, ended, cut)
    none => every cut in 0..=speech.size { not would_concede(phrasebook, speech, cut) }
  }

  var best: Int? = none
  for cut in 0..=speech.size {
    // No cut so far is better.
    invariant match best {
      some(found) => found < cut
        and would_concede(phrasebook, speech, found)
        and every other in 0..cut {
          if would_concede(phrasebook, speech, other) {
            (found - ended).abs() < (other - ended).abs()
              or ((found - ended).abs() == (other - ended).abs() and found <= other)
          }
        }
      none => every other in 0..cut { not would_concede(phrasebook, speech, other) }
    }

    if best is some(earlier) and (earlier - ended).abs() <= (cut - ended).abs() { continue }
    if concedes(phrasebook, speech[..cut]) { best = cut }
  }

  best
}
