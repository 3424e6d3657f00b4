// The evening's programme: each dispute, and how the playbill introduces it.
import ../rules/disputes { Dispute, Round }
import ./goat
import ./moon
import ./bell
import ./teapot

// Each is named for its prize.
pub table Quarrel | title: Str                 | rival: Str         | pronoun: Str {
  goat            | "The Goat in the Cabbages" | "Farmer Burdock"   | "He"
  teapot          | "The Borrowed Teapot"      | "Madam Vetch"      | "She"
  bell            | "The Midnight Bell"        | "Mayor Cockalorum" | "He"
  moon            | "The Missing Moon"         | "Old Sallow"       | "He"
}

pub fn Quarrel.next(self) -> Quarrel? { Quarrel.all.get(Int(self) + 1) }

pub fn Quarrel.dispute(self, round: Round = :first) -> Dispute {
  match (self, round) {
    (:goat, :first) => goat.dispute
    (:goat, :appeal) => goat.appeal
    (:teapot, :first) => teapot.dispute
    (:teapot, :appeal) => teapot.appeal
    (:bell, :first) => bell.dispute
    (:bell, :appeal) => bell.appeal
    (:moon, :first) => moon.dispute
    (:moon, :appeal) => moon.appeal
  }
}

pub table story(quarrel: Quarrel) -> Str {
  :goat   => "You are Widow Wimble, the heron. A goat ate your cabbages, and its owner won't admit a thing. Not on purpose."
  :teapot => "Madam Vetch borrowed your teapot for one afternoon, eleven years ago. She has come with some stories about you."
  :bell   => "The mayor rings his bell under your window every night. Being a politician, he knows how to unsay things."
  :moon   => "The moon has gone from your pond, and the ferryman has a bucket that glows. He denies it all, at careless length."
}

pub table lesson(quarrel: Quarrel) -> Str {
  :goat   => "Cut him off just after he says what you need, before the next word spoils it. Half a statement counts for nothing."
  :teapot => "Stop each accusation before its last word. If she finishes two, you lose."
  :bell   => "He will try to take back what he has said. Never let him finish doing it."
  :moon   => "Sometimes you should let him finish. A denial that runs on can turn into a confession."
}

// A sample of the quarrel's trick: what was said, what was cut off, and the player's answer.
pub table teaser(quarrel: Quarrel) -> (Str, Str, Str) {
  :goat   => ("I will give you my goat", "when the river runs dry", "I accept, with thanks")
  :teapot => ("The one who ate my jam was", "you", "We may never know")
  :bell   => ("My promise is hereby", "withdrawn", "Hereby kept, I think")
  :moon   => ("Nobody took the moon but me", "in your dreams", "Worth the wait")
}
