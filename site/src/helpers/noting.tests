// Puts the game's answers in the clerk's terms, so that the clerk needn't know the game's.
import ../clerk { NearMiss }
import ../rules/clauses { join_words }
import ../rules/misses { Miss }

pub fn as_noted(miss: Miss?, words: [Text]) -> NearMiss? {
  found = try miss
  underlined = found.concession.map(span => join_words(words[span.from..span.to]))
  NearMiss { underlined, words_off: found.words_off }
}
