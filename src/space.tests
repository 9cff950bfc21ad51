// A model that folds as a person does. It starts at the last crease of a strip, and swings all that
// lies beyond it through a quarter turn. The sheet stands at y = 0, with its printed side to -y.

type Small = Int where -20 <= it <= 20
data Turn { edge: Edge, fold: Fold, x: Small, y: Small }

fn swing(point: Point, turn: Turn) -> Point {
  (x, z) = (Mm(turn.x), Mm(turn.y))
  sign = if turn.fold is :inward { 1 } else { -1 }
  match turn.edge {
    :right => Point { ..point, x: x - point.y * sign, y: (point.x - x) * sign }
    :left => Point { ..point, x: x + point.y * sign, y: (x - point.x) * sign }
    :top => Point { ..point, z: z - point.y * sign, y: (point.z - z) * sign }
    :bottom => Point { ..point, z: z + point.y * sign, y: (z - point.z) * sign }
  }
}

test "poses agree with swinging the sheet about each crease" (
  turns: List<Turn>,
  x: Small,
  y: Small,
) {
  var pose = Pose.upright(Point { x: 0, y: 0, z: 0 })
  for turn in turns {
    pose = pose.folded(turn.edge, turn.fold, Spot { x: Mm(turn.x), y: Mm(turn.y) })
  }

  var point = Point { x: Mm(x), y: 0, z: Mm(y) }
  for _, turn in reverse turns { point = swing(point, turn) }

  expect pose.land(Spot { x: Mm(x), y: Mm(y) }) == point
}
