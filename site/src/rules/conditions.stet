// Rivers do run, and turnips and hens do grow. So what's left of "when the river runs dry" without
// its last word is a clause of its own, which leaves the promise before it standing.
import ./clauses { Clause }

pub const come_true: List<Clause> = [
  Clause("when the river runs", :flourish),
  Clause(", if the river runs", :flourish),
  Clause("when turnips grow", :flourish),
  Clause("when hens grow", :flourish),
]
