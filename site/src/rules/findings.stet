// The reasons for a verdict. Each points at its line of the transcript.
import ./clauses { Point }
import ./judge { Record }

pub type Finding =
  | binding(Point, line: Int)
  | withdrawn(Point, line: Int)
  | never_conceded(Point)
  | accused(line: Int)

pub fn findings_of(record: Record, demands: [Point]) -> List<Finding> {
  claim every finding in result { is_supported(finding, record) }

  // Nothing is left out: no demand, no concession that stands, and no accusation.
  claim every i, demand in demands { i < result.size and point_of(result[i]) == demand }
  claim every point: Point {
    if record.evidence(point) is some(line) { result.has(:binding(point, line)) }
  }

  claim every line, meaning in record.meanings {
    if meaning is some(:accuses) { result.has(:accused(line)) }
  }

  // Nor is anything said twice.
  claim result.size == demands.size + record.keepsakes(demands).size + record.black_marks()
  claim never panics

  var found = (demands + record.keepsakes(demands)).map(point => finding_on(point, record))
  for line, meaning in record.meanings {
    if meaning is some(:accuses) { found.push(:accused(line)) }
  }

  found
}

fn finding_on(point: Point, record: Record) -> Finding {
  claim is_supported(result, record) and point_of(result) == point

  if record.evidence(point) is some(line) { return :binding(point, line) }
  match record.meanings.find_last_where(it => it == some(:retracts(point))) {
    some(line) => :withdrawn(point, line)
    none => :never_conceded(point)
  }
}

pub spec fn point_of(finding: Finding) -> Point? {
  match finding {
    :binding(point, _) | :withdrawn(point, _) | :never_conceded(point) => point
    :accused(_) => none
  }
}

pub spec fn is_supported(finding: Finding, record: Record) -> Bool {
  meanings = record.meanings
  match finding {
    :binding(point, line) => record.evidence(point) == line
    :withdrawn(point, line) => 0 <= line < meanings.size
      and meanings[line] == some(:retracts(point))
      and not record.holds(point)
      and not meanings[line + 1..].has(some(:retracts(point)))
    :never_conceded(point) => every meaning in meanings { meaning != some(:concedes(point)) }
    :accused(line) => 0 <= line < meanings.size and meanings[line] is some(:accuses)
  }
}
