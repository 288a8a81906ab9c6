// Draws a buyer's pattern as ribbons that run from our grades, on the left, to theirs. A ribbon is
// as thick as its share of the logs.
import ../../share/grades { Grade }
import ../../share/pattern { Pattern }

const top = 44.0
const ribbons_height = 150.0
const gap = 30.0  // Between grades, so that the mark of one with no logs still has room.

type Side = ours | theirs

data Move { ours: Grade, theirs: Grade, count: Int, thickness: F64 }

fn Move.grade_on(self, side: Side) -> Grade {
  if side == :ours { @ours } else { @theirs }
}

fn moves_in(pattern: Pattern) -> List<Move> {
  var moves = List<Move>()
  for ours in Grade.all {
    for theirs in Grade.all {
      count = pattern.counts(ours).called(theirs)
      if count == 0 { continue }
      thickness = ribbons_height * F64(count) / F64(pattern.total())
      moves.push(Move { ours, theirs, count, thickness })
    }
  }

  moves
}

fn height_of(moves: [Move], side: Side, grade: Grade) -> F64 {
  moves.filter(move => move.grade_on(side) == grade).sum(move => move.thickness)
}

fn top_of(moves: [Move], side: Side, grade: Grade) -> F64 {
  top + Grade.all[..Int(grade)].sum(above => height_of(moves, side, above) + gap)
}

// Where a ribbon's upper edge meets one side, under the earlier ribbons of the same grade.
fn edge_of(moves: [Move], position: Size, side: Side) -> F64 {
  grade = moves[position].grade_on(side)
  top_of(moves, side, grade) + height_of(moves[..position], side, grade)
}

pub view FlowDiagram(pattern: Pattern) {
  live moves = moves_in(pattern)

  <svg viewBox="0 0 400 302" role="img" aria-label="How logs moved from our grades to theirs">
    <text x="0" y="14">"Our grade"</text>
    <text x="400" y="14" text-anchor="end">"Their grade"</text>
    for i, move in @moves key i {
      <Ribbon move={move} from={edge_of(@moves, i, :ours)} to={edge_of(@moves, i, :theirs)}/>
    }
    for grade in Grade.all {
      <GradeEnd moves={@moves} side={:ours} grade={grade} bar_x={34} mark_x={14}/>
      <GradeEnd moves={@moves} side={:theirs} grade={grade} bar_x={358} mark_x={386}/>
    }
  </svg>
}

view Ribbon(move: Move, from: F64, to: F64) {
  (from_end, to_end) = (from + move.thickness, to + move.thickness)

  <path
    class="ribbon shift-{grades.shift(move.ours, move.theirs).name}"
    d="M42 {from} C200 {from} 200 {to} 358 {to} V{to_end} C200 {to_end} 200 {from_end} 42 {from_end} Z"
  >
    <title>"{move.ours.letter} to {move.theirs.letter}: {move.count}"</title>
  </path>
}

view GradeEnd(moves: [Move], side: Side, grade: Grade, bar_x: Int, mark_x: Int) {
  (y, height) = (top_of(moves, side, grade), height_of(moves, side, grade))

  <g class="grade-{grade.name}" class.unused={height == 0.0}>
    <rect x={bar_x} y={y} width="8" height={height}/>
    <circle cx={mark_x} cy={y + height / 2.0} r="13"/>
    <text x={mark_x} y={y + height / 2.0}>{grade.letter}</text>
  </g>
}
