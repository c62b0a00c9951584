// Joins the values with straight lines, at x = 0, 1, 2 and so on.
fn zigzag(values: [F64]) -> Profile {
  require values.size > 0, values.all(is_in_range)

  var profile = Profile.new()
  profile.start(0.0, values[0])
  for i in 1..values.size {
    profile.add_cell(F64(i), :straight(values[i - 1], values[i]))
  }

  profile
}

fn one_cubic(start: F64, near_start: F64, near_end: F64, end: F64) -> Profile {
  require [start, near_start, near_end, end].all(is_in_range)

  var profile = Profile.new()
  profile.start(0.0, start)
  profile.add_cell(1.0, :curved(Cubic { start, near_start, near_end, end }))
  profile
}

fn only(x: F64) -> Extent { Extent { lowest: x, highest: x, are_several: false } }
fn several(lowest: F64, highest: F64) -> Extent { Extent { lowest, highest, are_several: true } }

test "a grid point that two cells share is one answer" {
  expect zigzag([0.0, 2.0, 4.0]).solve(2.0) == only(1.0)
  expect zigzag([0.0, 2.0, 0.0]).solve(2.0) == only(1.0)
}

test "crossings and level stretches are several answers" {
  expect zigzag([0.0, 2.0, 0.0, 4.0]).solve(1.0) == several(0.5, 2.25)
  expect zigzag([0.0, 2.0, 2.0, 4.0]).solve(2.0) == several(1.0, 2.0)
  expect zigzag([0.0, 2.0, 0.0, 4.0]).solve(3.0) == only(2.75)
  expect zigzag([0.0, 2.0, 0.0, 4.0]).solve(5.0) is none
}

test "extended ends have answers too" {
  var profile = zigzag([0.0, 2.0, 1.0, 1.0])
  profile.extend_ends()
  expect profile.solve(-3.0) == only(-1.5)
  expect profile.solve(1.0) == several(0.5, F64.infinity())
  expect profile.solve(3.0) is none
}

test "a hump inside one cell is found, at any scale" {
  // This is 12 t (1 - t), whose rate is linear.
  scale = each(1.0, -1.0, 1e290, 1e-290)
  profile = one_cubic(0.0, 4.0 * scale, 4.0 * scale, 0.0)
  extent = profile.solve(2.25 * scale) else panic("it has two answers")
  expect extent.are_several
  expect extent.lowest.is_near(0.25, 1e-14) and extent.highest.is_near(0.75, 1e-14)
  expect profile.solve(3.01 * scale) is none
}

test "three crossings inside one cell are found" {
  // This is 96 (t - 1/4) (t - 1/2) (t - 3/4).
  extent = one_cubic(-9.0, 13.0, -13.0, 9.0).solve(0.0) else panic("it has three answers")
  expect extent.are_several
  expect extent.lowest.is_near(0.25, 1e-14) and extent.highest.is_near(0.75, 1e-14)
}

test "three crossings are found when they're close together, or close to an end" {
  gap = each(0.1, 1e-2, 1e-3, 1e-4)
  middle = each(1.5 * gap, 0.3, 0.5, 1.0 - 1.5 * gap)
  (a, b, c) = (middle - gap, middle, middle + gap)

  // These are the Bezier values of (t - a) (t - b) (t - c).
  (start, end) = (-a * b * c, (1.0 - a) * (1.0 - b) * (1.0 - c))
  near_start = start + (a * b + b * c + a * c) / 3.0
  near_end = end - ((1.0 - a) * (1.0 - b) + (1.0 - b) * (1.0 - c) + (1.0 - a) * (1.0 - c)) / 3.0
  sign = each(1.0, -1.0)
  profile = one_cubic(sign * start, sign * near_start, sign * near_end, sign * end)
  extent = profile.solve(0.0) else panic("it has three answers")
  expect extent.are_several
  expect extent.lowest.is_near(a, gap / 1000.0) and extent.highest.is_near(c, gap / 1000.0)
}

test "a level end isn't counted twice" {
  dip = -F64(each(1..200)) / 7.0
  expect one_cubic(0.1, dip, 0.7, 0.7).solve(0.7) == only(1.0)
  expect one_cubic(0.7, 0.7, dip, 0.1).solve(0.7) == only(0.0)
}

test "a crossing where the curve is level for an instant is one answer" {
  extent = one_cubic(-1.0, 1.0, -1.0, 1.0).solve(1e-12) else panic("it has an answer")
  expect not extent.are_several and extent.lowest.is_near(0.50005, 1e-8)
}
