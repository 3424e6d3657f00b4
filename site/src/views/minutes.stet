// The transcript, with the judge's ruling beside each of the rival's lines.
import ../game
import ../rules/clauses { join_words, spaced }
import ../rules/judge { Record }
import ../rules/misses { Miss, Span }
import ../rules/transcript { Line, Speaker }
import ./ruling { Ruling }

pub view Minutes(lines: [Line], record: Record, misses: [Miss?]) {
  var notice = ""

  action copy_out() {
    skip if running

    script = lines.map(line => "{name_of(line.speaker)}: {line.text()}").join("\n")
    @notice = if await Clipboard.write(script) {
      "Copied."
    } else {
      "This browser wouldn't copy it."
    }
  }

  <section class="paper minutes">
    <header>
      <h2>"The transcript"</h2>
      <span class="hint" role="status">{@notice}</span>
      <button on.click={copy_out()}>"Copy"</button>
    </header>
    <ol>
      for at, line in lines key at {
        miss = misses[at]

        <li class="by-{line.speaker.name}">
          <span class="speaker">"{at + 1}. {name_of(line.speaker)}"</span>
          <span class="line">
            match miss?.concession {
              some(span) => <Underlined line={line} span={span}/>
              none => "{line.text()}"
            }
          </span>
          if line.speaker == :rival {
            <Ruling meaning={record.meanings[at]} rival={game.quarrel.rival}/>
          }
          if miss is some(missed) {
            <p class="miss">"Missed by {missed.words_off.with_noun("word", "words")}"</p>
          }
        </li>
      }
    </ol>
  </section>
}

view Underlined(line: Line, span: Span) {
  "{join_words(line.words[..span.from])} "
  <u>{join_words(line.words[span.from..span.to])}</u>
  for position in span.to..line.words.size { {spaced(line.words[position], position)} }
  {line.ending()}
}

fn name_of(speaker: Speaker) -> Text {
  if speaker == :rival { game.quarrel.rival } else { "Widow Wimble" }
}
