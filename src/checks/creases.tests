import ../inspection { found }
import ../problem { short_crease, weak_glue }
import ../samples { with_value }

test "a crease is only as long as what an overhanging panel shares with its parent" {
  // The lid is 200.5 mm wide, and this tab hangs over one end of its far edge.
  (enough, short) = each(("-25", "-25.001"), ("195.5", "195.501"))
  tab = `
    {"panels": {"tab": {"width": 30, "height": 10,
      "crease": {"parent": "lid", "edge": "top", "fold": "outward"}}}}
    `
  expect found(with_value(tab, "panels.tab.crease.offset", enough)) == []
  expect found(with_value(tab, "panels.tab.crease.offset", short)) == [short_crease("tab")]
}

test "an upright crease needs 5 mm too" {
  expect found(`{"panels": {"seam": {"height": 5}}}`) == []
  expect found(`{"panels": {"seam": {"height": 4.999}}}`)
    == [weak_glue(flap: "seam", panel: "left"), short_crease("seam")]
}
