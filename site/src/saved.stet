// What the browser remembers between visits.
import json { Json }
import storage
import ./disputes/quarrels { Quarrel }
import ./rules/disputes { Round }
import ./rules/pacing { Pace }

data Saved { pace: Pace = :lively, is_muted: Bool = false, stars: Map<Text, Int> = Map() }
Saved is Json

live slot = storage.slot("let-me-finish", Saved {})

pub live pace = @slot.value.pace
pub live is_muted = @slot.value.is_muted

pub fn set_pace(chosen: Pace) { @slot.change(it => it.pace = chosen) }

pub fn set_muted(is_on: Bool) { @slot.change(it => it.is_muted = is_on) }

fn star_key(quarrel: Quarrel, round: Round) -> Text {
  if round is :first { quarrel.name } else { "{quarrel.name} appeal" }
}

pub fn best_stars(quarrel: Quarrel, round: Round) -> Int {
  @slot.value.stars.get(star_key(quarrel, round)) else 0
}

pub fn can_appeal(quarrel: Quarrel) -> Bool { best_stars(quarrel, :first) > 0 }

// The comparison is inside the change, since another tab may have saved more than this one knows.
pub fn award(quarrel: Quarrel, round: Round, stars: Int) {
  if stars == 0 { return }
  name = star_key(quarrel, round)
  @slot.change(it => it.stars[name] = max(stars, it.stars.get(name) else 0))
}
