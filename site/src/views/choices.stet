// The heron's answers, which take the Interrupt button's place while an appeal waits for one.
import ../game
import ../rules/answers { Answer }
import ../rules/disputes { Move }
import ../rules/hearing { Hearing }
import ./presses { InstantButton }

table forecast(move: Move) -> Str {
  :argue   => "argue"
  :digress => "risk a keepsake"
  :bluster => "only bluster"
  :accuse  => "accuse you"
  :retract => "try to take it back"
}

pub view Choices(hearing: Hearing) {
  // The focus goes here and not to a button, so that a late Enter can't choose. Space presses a
  // button as it comes up, even with Shift held, so that's where it's stopped.
  <div
    class="choices"
    role="group"
    aria-label="Choose your answer"
    tabindex="-1"
    autofocus
    on.keyup={if event.key == " " { event.prevent_default() }}
  >
    for answer in Answer.all { <Choice hearing={hearing} answer={answer}/> }
  </div>
}

view Choice(hearing: Hearing, answer: Answer) {
  is_possible = hearing.can_choose(answer)
  move = answer.provokes(hearing.dispute, hearing.transcript)

  <InstantButton
    id={answer.name}
    class="big"
    disabled={not is_possible or not game.is_taking_answers}
    on.press={game.choose(answer)}
  >
    <b><span class="wide-only"><kbd>"{Int(answer) + 1}"</kbd>" "</span>{answer.label}</b>
    " "
    <small>
      if is_possible {
        "{game.quarrel.pronoun}'ll {forecast(move)}"
      } else {
        "No keepsake to spend"
      }
    </small>
  </InstantButton>
}
