// What the browser remembers between visits.
import json { Json }
import storage
import ./rules/pacing { Pace }

data Saved { pace: Pace = :lively }
Saved is Json

live slot = storage.slot("let-me-finish", Saved {})

pub live pace = @slot.value.pace

pub fn set_pace(chosen: Pace) { @slot.change(it => it.pace = chosen) }
