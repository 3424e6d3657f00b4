import ./clauses { split_words }

const goat = Point { kind: :promise, gist: "will give you the goat", subject: "the goat" }
const gate = Point { kind: :admission, gist: "left your gate open", subject: "the gate" }

const phrasebook: List<Clause> = [
  Clause("The goat is yours", :main(:concedes(goat))),
  Clause("My promise is withdrawn", :main(:retracts(goat))),
  Clause("I left it open", :main(:concedes(gate))),
  Clause("The thief is you", :main(:accuses)),
]

fn record_of(speeches: [Str]) -> Record {
  lines = speeches.map(text => Line { speaker: :rival, words: split_words(text), is_cut_off: true })
  Record(phrasebook, lines)
}

test "the player can't put words in the rival's mouth" {
  line = Line { speaker: :player, words: split_words("The goat is yours"), is_cut_off: false }
  expect not Record(phrasebook, [line]).holds(goat)
}

test "a promise stands until it's taken back in full, and can be made again" {
  expect record_of(["The goat is yours", "My promise is"]).evidence(goat) == 0
  expect record_of(["The goat is yours", "My promise is withdrawn"]).evidence(goat) is none
  again = record_of(["The goat is yours", "My promise is withdrawn", "The goat is yours"])
  expect again.evidence(goat) == 2
}

test "a keepsake counts once, however often it's said" {
  record = record_of(["I left it open", "The goat is yours", "I left it open"])
  expect record.keepsakes([goat]) == [gate]
}

test "winning takes every demand, and the last drop of oil will do" {
  expect record_of(["The goat is yours"]).outcome([goat, gate], 1) is none
  expect record_of(["The goat is yours"]).outcome([goat, gate], 0) == some(:out_of_oil)
  expect record_of(["The goat is yours", "I left it open"]).outcome([goat, gate], 0) == some(:won)
}

test "two accusations lose the dispute, but only if both were finished" {
  expect record_of(["The thief is you", "The thief is"]).outcome([goat], 5) is none
  expect record_of(["The thief is you", "The thief is you"]).outcome([goat], 5) == some(:disgraced)
}
