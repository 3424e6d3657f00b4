// Clauses that any rival may use.

// Flourishes for a promise, and the twists that empty one.
pub const gladly: List<Str> = ["this very day", "with my blessing", "with great pleasure"]

pub const never_ever: List<Str> = [
  "when the river runs dry",
  "when turnips grow feathers",
  "if the moon lays an egg",
  "when fish wear boots",
  "after the mountain takes a bow",
]

// Twists that undo an admission.
pub const supposedly: List<Str> = [
  "in your feverish dreams",
  ", according to liars",
  ", says nobody",
  "in some fairy tale",
]
