import ../inspection { found }
import ../problem { blocks_contents, overlap_flat, overlap_folded, too_tight }
import ../samples { with_value }

test "panels may touch when flat, but not overlap by the least amount" {
  expect found(`{"panels": {"lid": {"width": "length + 1.5*thickness"}}}`) == []
  expect found(`{"panels": {"lid": {"width": "length + 1.5*thickness + 0.001"}}}`)
    == [overlap_flat("lid", "top_right")]
}

test "flaps in one layer may meet, but not overlap" {
  expect found(`{"panels": {"floor_back": {"height": "0.5*width + 0.5*thickness + 0.001"}}}`)
    == [overlap_folded("floor_back", "floor_front")]
}

test "flaps collide if their layers are less than a thickness apart" {
  expect found(`{"panels": {"right": {"height": "depth + thickness + 0.001"}}}`)
    .has(overlap_folded("lid", "top_right"))
}

test "a flap can't go through a wall" {
  // A lid may go over one, if the wall stops at its face.
  longer = `{"panels": {"lid": {"height": "width + thickness + 5"}}}`
  expect found(longer) == [too_tight("back", "lid")]
  expect found(with_value(longer, "panels.back.height", `"depth + 2.5*thickness"`)) == []

  // The back wall is taller than the right one, so this flap runs into it when flat too.
  expect found(`{"panels": {"top_right": {"width": "width + thickness"}}}`)
    == [overlap_flat("back", "top_right"), overlap_folded("back", "top_right")]
}

test "a panel can't take the contents' space" {
  changes = `
    {"panels": {"tuck": {"width": 50, "height": 10,
      "crease": {"parent": "top_right", "edge": "top", "offset": 20}}}}
    `
  expect found(changes) == [blocks_contents("tuck")]
}
