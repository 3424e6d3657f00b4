import ../disputes/goat
import ./clauses { join_words }

// Returns a hearing in which the rival has drawn breath, but hasn't yet spoken.
fn at_first_speech() -> Hearing {
  var hearing = Hearing(goat.dispute, "Good morning")
  while hearing.speaker == :player { hearing.advance() }
  hearing
}

test "an interruption records the words so far, and swallows the rest" {
  var hearing = at_first_speech()
  speech = copy hearing.speech
  count = each(1..speech.size)
  for _ in 0..count { hearing.advance() }
  hearing.interrupt()
  expect hearing.transcript.map(line => line.text())
    == ["Good morning.", "{join_words(speech[..count])}—"]
  expect hearing.swallowed == speech[count..]
}

test "a press after the last word cuts nothing off" {
  var hearing = at_first_speech()
  speech = copy hearing.speech
  for _ in speech { hearing.advance() }
  hearing.interrupt()
  expect hearing.transcript[1].text() == "{join_words(speech)}!"
}

test "a press before the first word does nothing, and nor does a second press" {
  var hearing = at_first_speech()
  hearing.interrupt()
  expect hearing.transcript.size == 1
  hearing.advance()
  hearing.interrupt()
  hearing.interrupt()
  expect hearing.transcript.size == 2
}

test "a polite player runs out of oil" {
  var hearing = at_first_speech()
  for _ in 0..500 { hearing.advance() }
  expect hearing.outcome == some(:out_of_oil)
  expect hearing.transcript.size == 21
}
