import ./clauses { Point, split_words }

const goat = Point { kind: :promise, gist: "will give you the goat", subject: "the goat" }

const phrasebook: List<Clause> = [
  Clause("Let me finish!", :preface),
  Clause("I will give you my goat", :main(:concedes(goat))),
  Clause("this very day", :flourish),
  Clause("when the river runs dry", :twist(:refuses)),
]

fn hear(text: Str) -> Meaning? { understand(phrasebook, split_words(text)) }

test "a refusal that's cut off after its main clause is a promise" {
  expect hear("I will give you my goat when the river runs dry") == some(:refuses)
  expect hear("I will give you my goat") == some(:concedes(goat))
}

test "prefaces and flourishes leave the meaning alone" {
  expect hear("Let me finish! I will give you my goat this very day") == some(:concedes(goat))
  expect hear("I will give you my goat when the river runs dry this very day") == some(:refuses)
}

test "a word too early or a word too late means nothing" {
  expect hear("I will give you my") is none
  expect hear("I will give you my goat when") is none
  expect hear("I will give you my goat this very") is none
}

test "whole clauses mean nothing unless they make a statement" {
  expect understand(phrasebook, []) is none
  expect hear("Let me finish!") is none
  expect hear("when the river runs dry") is none
  expect hear("this very day I will give you my goat") is none
  expect hear("I will give you my goat I will give you my goat") is none
}

fn preface_in(text: Str) -> Int { preface_size(phrasebook, split_words(text)) }

test preface_in {
  "Let me finish! I will give you my goat" => 3
  "Let me finish! I will give"             => 3
  "Let me finish!"                         => 3
  "Let me"                                 => 0
  "I will give you my goat"                => 0
  "I will give you my goat Let me finish!" => 0
}
