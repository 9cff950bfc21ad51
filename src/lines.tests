fn across(level: Mm, from: Mm, to: Mm) -> Line {
  Line { is_vertical: false, level, span: Span { from, to } }
}

fn up(level: Mm, from: Mm, to: Mm) -> Line { Line { ..across(level, from, to), is_vertical: true } }

test "lines that meet or overlap are joined, even where another crosses" {
  expect join([up(2, -1, 1), across(0, 2, 5), across(0, 0, 2), across(0, 3, 4), across(-1, 7, 8)])
    == [across(-1, 7, 8), across(0, 0, 5), up(2, -1, 1)]
}

test "lines that are the least bit apart aren't joined" {
  apart = [across(0, 0, 2), each(across(0, 2.000001, 3), across(0.000001, 2, 3), up(0, 2, 3))]
  expect join(apart) == apart
}

test "a gap splits, shortens or removes only the lines that it runs along" {
  lines = [across(0, 0, 5), across(1, 0, 5), up(0, 0, 5)]
  expect without(lines, across(0, 1, 2)) == [across(0, 0, 1), across(0, 2, 5)] + lines[1..]
  expect without(lines, across(0, 0, 2)) == [across(0, 2, 5)] + lines[1..]
  expect without(lines, up(0, 0, 5)) == lines[..2]
  expect without(lines, across(0, 5, 6)) == lines
}
