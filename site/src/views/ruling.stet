// The judge's note on one of the rival's lines.
import ../rules/clauses { Kind, Meaning }

pub table kind_label(kind: Kind) -> Str {
  :promise    => "Promise"
  :admission  => "Admission"
  :compliment => "Compliment"
}

fn wording(meaning: Meaning?, rival: Str) -> (Text, Text) {
  match meaning {
    some(:concedes(point)) => (kind_label(point.kind), "{rival} {point.gist}.")
    some(:retracts(point)) => ("Taken back", "The {point.kind.name} no longer stands.")
    some(:accuses) => ("Accusation", "A black mark against you.")
    some(:refuses) => ("Refusal", "That is to say, never.")
    some(:denies) => ("Denial", "Nothing is admitted.")
    some(:insults) => ("Insult", "Rude, but legal.")
    none => ("Unfinished", "It counts for nothing.")
  }
}

pub view Ruling(meaning: Meaning?, rival: Str) {
  (label, note) = wording(meaning, rival)

  <p
    class="ruling"
    class.good={meaning is some(:concedes(_))}
    class.bad={meaning is some(:accuses | :retracts(_))}
  >
    <b>{label}</b>
    " {note}"
  </p>
}
