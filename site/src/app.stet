import ./game
import ./views/court { Court }
import ./views/playbill { Playbill }
import ./views/verdict { Verdict }

view Page() {
  <div class="house dark" on.keydown={hear_key(event)}>
    <header><h1>"Let Me Finish" <span aria-hidden="true">"—"</span></h1></header>
    match game.current {
      none => <Playbill/>
      some(hearing) => match hearing.outcome {
        none => <Court hearing={hearing}/>
        some(outcome) => <Verdict hearing={hearing} outcome={outcome}/>
      }
    }
  </div>
}

fn hear_key(event: KeyEvent) {
  if not game.is_in_session or event.key != " " { return }
  event.prevent_default()
  if not event.repeat { game.interrupt() }
}
