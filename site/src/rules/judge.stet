// What the judge remembers, which is worked out afresh from the transcript each time.
import ./clauses { Clause, Meaning, Point }
import ./grammar { understand }
import ./transcript { Line }

pub const marks_to_lose = 2

// The meaning of each line of a transcript, or none for a line that doesn't count.
pub type Record { pub readonly meanings: List<Meaning?> }

pub fn Record.new(phrasebook: [Clause], transcript: [Line]) -> Record {
  claim result.meanings.size == transcript.size
  claim every i, line in transcript {
    result.meanings[i]
      == if line.speaker == :rival { understand(phrasebook, line.words) } else { none }
  }

  Record { meanings: transcript.map(line => weigh(phrasebook, line)) }
}

fn weigh(phrasebook: [Clause], line: Line) -> Meaning? {
  if line.speaker == :rival { understand(phrasebook, line.words) } else { none }
}

// The line that binds the rival to a point: the last to concede it, unless it's been taken back.
pub fn Record.evidence(self, point: Point) -> Int? {
  claim if result is some(at) {
    0 <= at < @meanings.size
      and @meanings[at] == some(:concedes(point))
      and every later in at + 1..@meanings.size { @meanings[later] != some(:retracts(point)) }
  }

  // The judge forgets nothing: only a retraction undoes a concession.
  claim if result is none {
    every at in 0..@meanings.size {
      if @meanings[at] == some(:concedes(point)) {
        any later in at + 1..@meanings.size { @meanings[later] == some(:retracts(point)) }
      }
    }
  }

  last = try @meanings.find_last_where(
    it => it == some(:concedes(point)) or it == some(:retracts(point))
  )
  if @meanings[last] == some(:concedes(point)) { last } else { none }
}

pub fn Record.holds(self, point: Point) -> Bool {
  claim result == any at in 0..@meanings.size {
    @meanings[at] == some(:concedes(point))
      and every later in at + 1..@meanings.size { @meanings[later] != some(:retracts(point)) }
  }

  @evidence(point) is not none
}

// Each point that the rival is held to, once.
pub fn Record.concessions(self) -> List<Point> {
  claim every point: Point { result.has(point) == @holds(point) }
  claim every later in 0..result.size {
    every earlier in 0..later { result[earlier] != result[later] }
  }

  var points = List<Point>()
  for at, meaning in @meanings {
    invariant every point: Point {
      points.has(point) == (@evidence(point) is some(line) and line < at)
    }

    if meaning is some(:concedes(point)) and @evidence(point) == at { points.push(point) }
  }

  points
}

// A keepsake is a concession that the dispute didn't call for.
pub fn Record.keepsakes(self, demands: [Point]) -> List<Point> {
  claim every point: Point {
    result.has(point) == (@holds(point) and not demands.has(point))
  }

  claim every later in 0..result.size {
    every earlier in 0..later { result[earlier] != result[later] }
  }

  @concessions().filter(point => not demands.has(point))
}

// Each accusation that the rival completes is a black mark against the player.
pub fn Record.black_marks(self) -> Size {
  // This has to use `is`. In a page, Stet 56 makes `it == some(:accuses)` true of every meaning.
  @meanings.count(it => it is some(:accuses))
}

pub type Outcome = won | disgraced | out_of_oil

// Returns none while the dispute is still open.
pub fn Record.outcome(self, demands: [Point], oil_left: Int) -> Outcome? {
  claim (result == some(:won)) == (@black_marks() < 2 and every point in demands { @holds(point) })
  claim (result is some(:disgraced)) == (@black_marks() >= 2)
  claim if oil_left <= 0 { result is not none }

  // The lamp never goes out on a player who still has oil.
  claim if result is some(:out_of_oil) { oil_left <= 0 }

  if @black_marks() >= marks_to_lose { return :disgraced }
  if demands.all(point => @holds(point)) { return :won }
  if oil_left <= 0 { :out_of_oil } else { none }
}

// Nobody loses a dispute over words that they never said, or never finished.
pub proof fn a_win_rests_on_the_rivals_own_statements(
  phrasebook: [Clause],
  transcript: [Line],
  demands: [Point],
  oil_left: Int,
) {
  claim if Record(phrasebook, transcript).outcome(demands, oil_left) == some(:won) {
    every point in demands {
      any line in transcript {
        line.speaker == :rival and understand(phrasebook, line.words) == some(:concedes(point))
      }
    }
  }
}
