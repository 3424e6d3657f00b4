// The transcript, with the judge's ruling beside each of the rival's lines.
import ../game
import ../rules/judge { Record }
import ../rules/transcript { Line, Speaker }
import ./ruling { Ruling }

pub view Minutes(lines: [Line], record: Record) {
  var notice = ""

  action copy_out() {
    skip if running

    script = lines.map(line => "{name_of(line.speaker)}: {line.text()}").join("\n")
    @notice = if await Clipboard.write(script) {
      "Copied."
    } else {
      "This browser wouldn't copy it."
    }
  }

  <section class="paper minutes">
    <header>
      <h2>"The transcript"</h2>
      <span class="hint" role="status">{@notice}</span>
      <button on.click={copy_out()}>"Copy"</button>
    </header>
    <ol>
      for at, line in lines key at {
        <li class="by-{line.speaker.name}">
          <span class="speaker">"{at + 1}. {name_of(line.speaker)}"</span>
          <span class="line">{line.text()}</span>
          if line.speaker == :rival {
            <Ruling meaning={record.meanings[at]} rival={game.quarrel.rival}/>
          }
        </li>
      }
    </ol>
  </section>
}

fn name_of(speaker: Speaker) -> Text {
  if speaker == :rival { game.quarrel.rival } else { "Widow Wimble" }
}
