// The reasons for a verdict. Each points at its line of the transcript.
import ./clauses { Point }
import ./judge { Record }

pub type Finding =
  | binding(Point, line: Int)
  | withdrawn(Point, line: Int)
  | unheard(Point)
  | accused(line: Int)

pub fn findings_of(record: Record, demands: [Point]) -> List<Finding> {
  claim every finding in result { is_supported(finding, record) }

  var found = (demands + record.keepsakes(demands)).map(point => finding_on(point, record))
  for line, meaning in record.meanings {
    if meaning is some(:accuses) { found.push(:accused(line)) }
  }

  found
}

fn finding_on(point: Point, record: Record) -> Finding {
  claim is_supported(result, record)

  if record.evidence(point) is some(line) { return :binding(point, line) }
  match record.meanings.find_last_where(it => it == some(:retracts(point))) {
    some(line) => :withdrawn(point, line)
    none => :unheard(point)
  }
}

pub spec fn is_supported(finding: Finding, record: Record) -> Bool {
  meanings = record.meanings
  match finding {
    :binding(point, line) => record.evidence(point) == line
    :withdrawn(point, line) => 0 <= line < meanings.size
      and meanings[line] == some(:retracts(point))
      and not record.holds(point)
    :unheard(point) => every meaning in meanings { meaning != some(:concedes(point)) }
    :accused(line) => 0 <= line < meanings.size and meanings[line] is some(:accuses)
  }
}
