// What the browser remembers between visits.
import json { Json }
import storage
import ./disputes/quarrels { Quarrel }
import ./rules/pacing { Pace }

data Saved { pace: Pace = :lively, is_muted: Bool = false, stars: Map<Text, Int> = Map() }
Saved is Json

live slot = storage.slot("let-me-finish", Saved {})

pub live pace = @slot.value.pace
pub live is_muted = @slot.value.is_muted

pub fn set_pace(chosen: Pace) { @slot.change(it => it.pace = chosen) }

pub fn set_muted(is_on: Bool) { @slot.change(it => it.is_muted = is_on) }

pub fn best_stars(quarrel: Quarrel) -> Int { @slot.value.stars.get(quarrel.name) else 0 }

// The comparison is inside the change, since another tab may have saved more than this one knows.
pub fn award(quarrel: Quarrel, stars: Int) {
  if stars == 0 { return }
  @slot.change(it => it.stars[quarrel.name] = max(stars, it.stars.get(quarrel.name) else 0))
}
