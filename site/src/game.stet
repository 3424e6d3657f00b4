// The page's state: which quarrel is on stage, and how far its hearing has got.
import ./disputes/quarrels { Quarrel }
import ./rules/hearing { Hearing }
import ./rules/pacing { time_to_next_word }

pub var quarrel = Quarrel.goat

// This is none while the playbill is showing.
pub var current: Hearing? = none

pub live is_in_session = @current is some(open) and open.outcome is none
live position = @current.map(open => (open.transcript.size, open.spoken))

task perform {
  run while @is_in_session
  restart on @position

  await sleep(time_to_next_word(@current else return))
  advance()
}

pub fn show_playbill(chosen: Quarrel) {
  @quarrel = chosen
  @current = none
}

pub fn begin() {
  dispute = @quarrel.dispute()
  complaint = dispute.complaints[Random.below(dispute.complaints.size)]
  @current = Hearing(dispute, complaint)
}

fn advance() {
  if edit @current is some(open) { open.advance() }
}

pub fn interrupt() {
  if edit @current is some(open) { open.interrupt() }
}
