// The last screen: the verdict, its reasons and the transcript.
import ../game
import ../rules/clauses { Point }
import ../rules/disputes { Round }
import ../rules/findings { Finding, findings_of }
import ../rules/hearing { Hearing }
import ../rules/judge { Outcome }
import ../rules/quotations { spent_points }
import ../rules/transcript { Line }
import ../stage/theatre { Scene, Theatre }
import ./minutes { Minutes }
import ./slate { SpentMark }
import ./stars { Honors }

table pronouncement(outcome: Outcome) -> Str {
  :won        => "I can't know what was meant. I know only what was said."
  :disgraced  => "Twice you were accused, Widow Wimble, and twice you let it stand."
  :out_of_oil => "The lamp is out, and I haven't heard enough."
}

pub view Verdict(hearing: Hearing, outcome: Outcome) {
  record = hearing.dispute.record(hearing.transcript)
  spent = spent_points(hearing.dispute, hearing.transcript)
  misses = List.filled_by(hearing.transcript.size, at => hearing.miss_at(at))
  is_won = outcome is :won
  scene = Scene {
    player: if is_won { :proud } else { :slumped },
    rival: if is_won { :slumped } else { :proud },
    is_prize_won: is_won,
  }

  <main class="verdict">
    <Theatre quarrel={game.quarrel} scene={scene}>
      // The focus goes here and not to a button, so that a late press can't dismiss the verdict.
      <h2 class="decree" tabindex="-1" autofocus on.keydown.space.prevent={}>
        if is_won {
          "The judge finds for you!"
        } else {
          "The judge finds for {game.quarrel.rival}."
        }
      </h2>
      <p class="pronouncement">"“{pronouncement(outcome)}”"</p>
    </Theatre>
    <aside class="paper">
      <h2>"The verdict"</h2>
      <Honors hearing={hearing}/>
      <WaysOn is_won={is_won} round={hearing.dispute.round()}/>
      <h3>"The judge's reasons"</h3>
      <ul class="findings">
        for at, finding in findings_of(record, hearing.dispute.demands) key at {
          <Reason finding={finding} lines={hearing.transcript} spent={spent}/>
        }
      </ul>
    </aside>
    <Minutes lines={hearing.transcript} record={record} misses={misses}/>
  </main>
}

view WaysOn(is_won: Bool, round: Round) {
  next = if is_won { game.quarrel.next() } else { none }

  if next is some(quarrel) {
    <button class="primary big" on.click={game.show_playbill(quarrel)}>"Next dispute"</button>
  }
  if is_won and round is :first {
    <button class="big" on.click={game.begin(:appeal)}>"Hear the appeal"</button>
  }
  <div class="buttons">
    <button class.primary={next is none} on.click={game.begin(round)}>"Argue it again"</button>
    <button on.click={game.show_playbill(game.quarrel)}>"All disputes"</button>
  </div>
}

view Reason(finding: Finding, lines: [Line], spent: [Point]) {
  <li class.upheld={finding is :binding(_, _)}>
    <b>
      match finding {
        :binding(point, _) => "{game.quarrel.rival} {point.gist}."
        :withdrawn(point, _) => "The {point.kind.name} about {point.subject} was taken back."
        :never_conceded(point) => "I heard no {point.kind.name} about {point.subject}."
        :accused(_) => "You stand accused."
      }
    </b>
    if finding is :binding(point, _) and spent.has(point) { <SpentMark/> }
    if finding is :binding(_, at) | :withdrawn(_, at) | :accused(at) {
      <p class="hint">"Line {at + 1}: " <q>{lines[at].text()}</q></p>
    }
  </li>
}
