import icons { Icon }
import widgets/shortcuts
import ./game
import ./instrument { Instrument, Oscillators }
import ./rules/pacing { Pace }
import ./saved
import ./sound
import ./views/controls { Recess }
import ./views/court { Court }
import ./views/playbill { Playbill }
import ./views/verdict { Verdict }

with Instrument = Oscillators {}

// No note starts on a muted page.
claim before Instrument.strike(_, _) { not saved.is_muted }

var listener = shortcuts.Listener()

view Page() {
  <div id="house" class="house dark" on.keydown={hear_key(event)}>
    <Masthead/>
    match game.current {
      none => <Playbill/>
      some(hearing) => match hearing.outcome {
        none => <Court hearing={hearing}/>
        some(outcome) => <Verdict hearing={hearing} outcome={outcome}/>
      }
    }
    if game.is_paused { <Recess/> }
  </div>
}

view Masthead() {
  <header>
    <h1>"Let Me Finish" <span aria-hidden="true">"—"</span></h1>
    <p class="wide-only">"Interrupt at just the right word, and an insult becomes a promise."</p>
    <select aria-label="Pace" value={saved.pace} on.change={saved.set_pace(value)}>
      for pace in Pace.all { <option value={pace.name}>{pace.label}</option> }
    </select>
    <button
      class="ghost icon"
      aria-label="Mute"
      aria-pressed={saved.is_muted}
      on.click={sound.toggle_mute()}
    >
      <Icon name={if saved.is_muted { icons.volume_x } else { icons.volume_2 }}/>
    </button>
    if game.is_in_session {
      <button class="ghost icon" aria-label="Pause" on.click={game.pause()}>
        <Icon name={icons.pause}/>
      </button>
    }
  </header>
}

fn hear_key(event: KeyEvent) {
  if not game.is_in_session { return }

  // The list of paces counts as a text field, and would keep these keys for itself.
  key = KeyEvent { ..event, in_text_field: false }
  control = @listener.press(key, controls.commands) else return
  event.prevent_default()
  if not event.repeat { controls.run(control) }
}
