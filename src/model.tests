// A plain model of one carton's revisions and held edits, written from README.md and NOTES.md. Its
// design is seven numbers of the sample carton, each with so few values that edits often meet.
pub table Field | path: Str                         | values: [Int; 3] {
  length        | "inside.length"                   | [200, 300, 400]
  depth         | "inside.depth"                    | [150, 60, 100]
  thickness     | "thickness"                       | [1, 2, 3]
  hole_height   | "holes.left_hand.height"          | [20, 10, 30]
  hole_distance | "holes.left_hand.anchor.distance" | [25, 50, 80]
  front_y       | "front_offset.y"                  | [0, -1, -2]
  sheet_width   | "sheet.width"                     | [1086, 889, 684]
}

// These changes to the sample give it each field's first value, and room for its front to move.
pub const first_design: Str = """
  \{"thickness": 1, "sheet": \{"width": 1086, "height": 1000, "margin": 10}, "panels": \{
    "right": \{"width": "width + thickness + 2"}, "left": \{"width": "width + thickness + 2"},
    "lid": \{"height": "width + thickness + 2"},
    "floor_back": \{"height": "0.5*width + 0.5*thickness + 2"}}}
  """

pub type Choice = Int where 0 <= it <= 2
pub type Changes = List<(Field, Choice)> where it.size <= 2

// By `Int(field)`.
pub type Values = List<Int>

pub data Version { values: Values, author: Text }
pub data Proposal { base: Int, values: Values, named: List<Field>, author: Text }

// The problems are the fields that conflict, or else the kinds of the design's problems.
pub type Outcome = forbidden | merged | held(List<Text>)

// `revisions[0]` is revision 1.
pub data Model { revisions: List<Version> }

pub fn Model.new(author: Str) -> Model {
  Model { revisions: [Version { values: Field.all.map(field => field.values[0]), author }] }
}

pub fn Model.latest(self) -> Version { @revisions[@revisions.size - 1] }

pub fn Model.propose(self, author: Str, base: Int, changes: Changes) -> Proposal {
  var values = copy @revisions[base - 1].values
  for (field, choice) in changes { values[Int(field)] = field.values[choice] }
  Proposal { base, values, named: changes.map(((field, _)) => field), author }
}

pub fn Model.merge(edit self, proposal: Proposal, is_by_sales: Bool) -> Outcome {
  seen = copy @revisions[proposal.base - 1].values
  var values = copy @latest().values, conflicts = List<Text>()
  for i, field in Field.all {
    if not proposal.named.has(field) { continue }
    if is_by_sales and proposal.values[i] != seen[i] and not field.path.starts_with("inside.") {
      return :forbidden
    }

    if values[i] != seen[i] and values[i] != proposal.values[i] {
      conflicts.push(field.path.trim_suffix(".distance").trim_suffix(".width"))
    }

    values[i] = proposal.values[i]
  }

  if not conflicts.is_empty() { return :held(conflicts) }

  wall = values[Int(Field.depth)] + values[Int(Field.thickness)]
  rim = wall - values[Int(Field.hole_distance)] - values[Int(Field.hole_height)]
  if rim <= 0 { return :held(["hole_outside"]) }

  // The blank is as wide as the seam and the four walls.
  blank = 15 + 2 * values[Int(Field.length)] + 2 * 122 + 5 * values[Int(Field.thickness)]
  var last_stage = List<Text>()
  if blank + 2 * 10 > values[Int(Field.sheet_width)] { last_stage.push("too_big_for_sheet") }
  if rim < 3 { last_stage.push("thin_rim") }
  if not last_stage.is_empty() { return :held(last_stage) }

  if values != @latest().values { @revisions.push(Version { values, author: proposal.author }) }
  :merged
}
