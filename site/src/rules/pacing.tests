import ../disputes/goat

// Returns a hearing one word into the rival's speech, after this many interruptions.
fn in_mid_speech(interruptions: Int) -> Hearing {
  var hearing = Hearing(goat.dispute, "Good morning")
  for turn in 0..=interruptions {
    if turn > 0 { hearing.interrupt() }
    while not hearing.can_interrupt() { hearing.advance() }
  }

  hearing
}

fn word_ms(pace: Pace, interruptions: Int) -> Int? {
  time_to_next_word(in_mid_speech(interruptions), pace).map(time => time.ms())
}

test word_ms {
  :gentle, 0  => 1000
  :gentle, 1  => 930
  :gentle, 9  => 720
  :lively, 0  => 680
  :furious, 0 => 450
  :furious, 4 => 324
  :untimed, 0 => none
  :untimed, 9 => none
}
