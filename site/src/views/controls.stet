// The buttons and keys that work during a hearing.
import widgets/dialog
import widgets/shortcuts { Command, KeyCaps }
import ../game
import ../rules/answers { Answer }
import ../rules/hearing { Hearing }
import ../saved
import ./choices { Choices }
import ./presses { InstantButton }

pub type Control = interrupt | next_word | pause | choose(Answer)

// Keep this as one list, and pass it on whole. Stet 56 loses app.stet's proof about muting if it's
// filtered, joined or given a second list beside it. So every recess shows the answers' keys too.
pub const commands: List<Command<Control>> = [
  Command { id: :interrupt, label: "Interrupt", keys: "space" },
  Command { id: :next_word, label: "Next word, if the pace is untimed", keys: "n" },
  Command { id: :pause, label: "Pause", keys: "p" },
  Command { id: :choose(:prod), label: "Prod, in an appeal", keys: "1" },
  Command { id: :choose(:flatter), label: "Flatter, in an appeal", keys: "2" },
  Command { id: :choose(:read_back), label: "Read back, in an appeal", keys: "3" },
]

pub fn run(control: Control) {
  match control {
    :interrupt => game.interrupt()
    :next_word => game.ask_for_word()
    :pause => game.pause()
    :choose(answer) => game.choose(answer)
  }
}

pub view Controls(hearing: Hearing) {
  <div class="controls">
    if hearing.is_waiting {
      <Choices hearing={hearing}/>
    } else {
      <SpeechButtons is_ready={hearing.can_interrupt()}/>
    }
    <p class="keys wide-only">
      <KeyCaps keys="space"/>
      " or a press on the stage interrupts. "
      <KeyCaps keys="p"/>
      " pauses. "
      if saved.pace is :untimed { <KeyCaps keys="n"/> " brings the next word." }
    </p>
  </div>
}

view SpeechButtons(is_ready: Bool) {
  <InstantButton
    id="interrupt"
    class="primary big"
    class.waiting={not is_ready}
    autofocus
    on.press={game.interrupt()}
  >
    "Interrupt!"
  </InstantButton>
  if saved.pace is :untimed {
    <button class="big" on.click={game.ask_for_word()}>"Next word"</button>
  }
}

// The buttons come first, which keeps Carry on above Interrupt and the answers in any window.
pub view Recess() {
  <dialog.Dialog class="paper" aria-label="Recess" on.close={game.resume()}>
    <h2>"The court is in recess"</h2>
    <div class="buttons">
      <button class="primary" autofocus on.click={game.resume()}>"Carry on"</button>
      <button on.click={game.show_playbill(game.quarrel)}>"Drop the dispute"</button>
    </div>
    <shortcuts.Sheet commands={commands}/>
  </dialog.Dialog>
}
