import ../inspection { found }
import ../problem { too_big_for_sheet }
import ../samples { with_value }

test "a blank may fit its sheet exactly, but isn't turned to make it fit" {
  expect found(`{"sheet": {"width": 657.5, "height": 332.25, "gap": 50}}`) == []

  small = each(
    `{"sheet": {"width": 657.499, "height": 332.25}}`,
    `{"sheet": {"width": 657.5, "height": 332.249}}`,
    `{"sheet": {"width": 400, "height": 700}}`,
  )
  expect found(small) == [too_big_for_sheet(657.5, 332.25)]
}

test "a sheet's margin is kept clear on all four sides" {
  exact = `{"sheet": {"width": 677.5, "height": 352.25, "margin": 10}}`
  expect found(exact) == []
  expect found(with_value(exact, "sheet.width", "677.499")) == [too_big_for_sheet(677.5, 352.25)]
  expect found(with_value(exact, "sheet.height", "352.249")) == [too_big_for_sheet(677.5, 352.25)]
  expect found(with_value(exact, "sheet.margin", "10000"))
    == [too_big_for_sheet(20_657.5, 20_332.25)]
}
