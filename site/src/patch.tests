const middle = Patch { center: Launch { speed: 2400, spin: 2400 }, radius: 500 }

test "a patch is round" {
  expect middle.covers(Launch { speed: 2700, spin: 2000 })
  expect not middle.covers(Launch { speed: 2701, spin: 2000 })
}

// A circle of radius 500 is 7.67% of a square of side 3,200.
test "the charted share counts an overlap once, and leaves out what's off the map" {
  corner = Patch { ..middle, center: Launch { speed: 800, spin: 4000 } }
  expect percent_charted([]) == 0.0
  expect percent_charted([middle, middle]).is_near(7.67, 0.1)
  expect percent_charted([middle, corner]).is_near(7.67 * 1.25, 0.1)
  expect percent_charted([Patch { ..middle, radius: 2300 }]) == 100.0
}
