// The evening's programme: each dispute, and how the playbill introduces it.
import ../rules/disputes { Dispute }
import ./goat

pub table Quarrel | title: Str                 | rival: Str       | prize: Str {
  goat            | "The Goat in the Cabbages" | "Farmer Burdock" | "goat"
}

pub fn Quarrel.dispute(self) -> Dispute {
  match self {
    :goat => goat.dispute
  }
}

pub table story(quarrel: Quarrel) -> Str {
  :goat => "You are Widow Wimble, the heron. A goat ate your cabbages, and its owner won't admit a thing. Not on purpose."
}

pub table lesson(quarrel: Quarrel) -> Str {
  :goat => "Cut him off just after he says what you need, before the next word spoils it. Half a clause counts for nothing."
}
