// Each of the rival's speeches starts with a preface, which goes by how the last one ended. None of
// them is a statement, so a line that stops there counts for nothing.
import ./clauses { Clause, Point }
import ./judge { Record }
import ./transcript { Line, last_rival_line }

pub const to_begin = prefaces(["Listen well, bird!", "Hear me, Judge!"])
pub const after_finishing = prefaces(["And another thing!", "Mark this too!"])
pub const after_a_cut = prefaces(["Let me finish!", "Will you let me finish?", "Now, where was I?"])

pub fn after_conceding(point: Point) -> List<Clause> {
  prefaces([
    "Never mind {point.subject}!",
    "Wait! Forget {point.subject}!",
    "Enough about {point.subject}!",
  ])
}

pub fn for_next_speech(transcript: [Line], record: Record) -> List<Clause> {
  proved require record.meanings.size == transcript.size

  last = last_rival_line(transcript) else return to_begin
  if record.meanings[last] is some(:concedes(point)) { return after_conceding(point) }
  if transcript[last].is_cut_off { after_a_cut } else { after_finishing }
}

fn prefaces(texts: [Str]) -> List<Clause> { texts.map(text => Clause(text, :preface)) }
