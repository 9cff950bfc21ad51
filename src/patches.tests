fn paths_in(changes: Str) -> List<Text> { named_in(json.parse(changes).root()).keys().sorted() }

test "an edit names each of its values, and whatever that's in" {
  expect paths_in(`{"thickness": 1, "holes": {"vent": null}}`)
    == ["holes", "holes.vent", "thickness"]
  expect paths_in(`{"panels": {"lid": {"crease": {"edge": "top"}}}}`)
    == ["panels", "panels.lid", "panels.lid.crease", "panels.lid.crease.edge"]
}

test "an empty object names nothing, and nor does one that has only those" {
  expect paths_in(`{"front_offset": {}, "sheet": {}, "panels": {"lid": {"crease": {}}}}`) == []
}

test "a null front offset names all three of its fields" {
  expect paths_in(`{"front_offset": null}`)
    == ["front_offset", "front_offset.x", "front_offset.y", "front_offset.z"]
  expect paths_in(`{"front_offset": {"y": null}}`) == ["front_offset", "front_offset.y"]
}

test "a name that's written with escapes is still named" {
  expect paths_in(`{"inside": {"\u006cength": 200}}`) == ["inside", "inside.length"]
}
