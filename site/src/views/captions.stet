// The words on the cotton screen.
import ../rules/clauses { spaced }

pub view Words(words: [Text]) {
  for position, word in words key position { <span class="word">{spaced(word, position)}</span> }
}

// Words that were cut off drift down the cloth, so that the audience still gets the joke.
pub view Swallowed(words: [Text]) {
  <span class="swallowed" aria-hidden="true">
    for position, word in words key position {
      " "
      <s style.animation-delay="{position * 70}ms">{word.strip_prefix(", ") else word}</s>
    }
  </span>
}
