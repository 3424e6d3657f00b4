// The page's state: which quarrel is on stage, and how far its hearing has got.
import ./disputes/quarrels { Quarrel }
import ./rules/answers { Answer }
import ./rules/disputes { Round }
import ./rules/hearing { Hearing }
import ./rules/honors { stars_earned }
import ./rules/pacing { time_to_next_word }
import ./saved
import ./sound

// A guard turns away presses that were meant for something else, for as long as its action runs.
const guard_time = 500ms

pub var quarrel = Quarrel.goat

// This is none while the playbill is showing.
pub var current: Hearing? = none
pub var is_paused = false

pub live is_in_session = @current is some(open) and open.outcome is none
live is_waiting = @current is some(open) and open.is_waiting
pub live is_taking_answers = @is_waiting and not guard_answers.running and not @is_paused
live position = @current.map(open => (open.transcript.size, open.spoken))

// An interruption that comes late would land on an answer. This runs on during a pause.
action guard_answers() {
  restart if running

  await sleep(guard_time)
}

// A second press on Carry on would land on the stage.
action guard_stage() {
  restart if running

  await sleep(guard_time)
}

// A word's time starts only once the stage can be pressed, so that a pause costs no chance to cut.
task perform {
  run while @is_in_session and not @is_paused and not guard_stage.running and not @is_waiting
  restart on @position, saved.pace

  delay = time_to_next_word(@current else return, saved.pace) else return
  await sleep(delay)
  advance()
}

task play_along {
  restart on @position

  if @current is some(open) { sound.accompany(@quarrel, open) }
}

task pause_when_hidden {
  loop {
    await Window.wait_for(["visibilitychange"])
    if not Window.is_visible() { pause() }
  }
}

pub fn show_playbill(chosen: Quarrel) {
  @quarrel = chosen
  @current = none
  @is_paused = false
  Window.scroll_to("house")
}

pub fn begin(round: Round) {
  dispute = @quarrel.dispute(round)
  complaint = dispute.complaints[Random.below(dispute.complaints.size)]
  @current = Hearing(dispute, complaint)
  sound.tune_up()
  Window.scroll_to("house")
}

fn advance() {
  if edit @current is some(open) { open.advance() }
  if @is_waiting { guard_answers() }
  if @current is some(closed) and closed.outcome is not none {
    saved.award(@quarrel, closed.dispute.round(), stars_earned(closed.dispute, closed.transcript))
  }
}

pub fn interrupt() {
  if @is_waiting { return }  // A late press mustn't start the guard again.
  if edit @current is some(open) { open.interrupt() }
  if @is_waiting { guard_answers() }
}

pub fn interrupt_from_stage() {
  if not guard_stage.running { interrupt() }
}

pub fn choose(answer: Answer) {
  if @is_taking_answers and edit @current is some(open) { open.choose(answer) }
}

pub fn ask_for_word() {
  if saved.pace is :untimed and @current is some(open) and open.can_interrupt() { advance() }
}

pub fn pause() { @is_paused = @is_in_session }

pub fn resume() {
  @is_paused = false
  guard_stage()
}
