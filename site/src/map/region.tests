const whole = Region.shown_by(Zoom())
const top_left = Region.shown_by(Zoom(scale: 4.0, x: 0.125, y: 0.125))

test "speed runs to the right, and spin runs upward" {
  expect whole.launch_at(vec2(0.0, 0.0)) == Launch { speed: 800, spin: 4000 }
  expect whole.launch_at(vec2(0.25, 0.5)) == Launch { speed: 1600, spin: 2400 }
  expect top_left.launch_at(vec2(0.5, 0.5)) == Launch { speed: 1200, spin: 3600 }
}

test "pointing where a launch is drawn picks that launch" (launch: Launch) {
  region = each(whole, top_left)
  expect region.launch_at(region.place(launch.speed, launch.spin)) == launch
}

test "the ticks and the samples get closer as the view zooms in" {
  expect whole.speed_ticks() == [1000, 1500, 2000, 2500, 3000, 3500, 4000]
  expect top_left.speed_ticks() == [800, 1000, 1200, 1400]
  expect top_left.spin_ticks() == [3400, 3600, 3800, 4000]
  expect whole.spacing() == 8 and top_left.spacing() == 2
}

// The survey looks for disagreement at each quarter of a cell's side, so it would miss a finer
// pixel.
test "at any zoom, the base grid is at most four pixels wide, and at full zoom it's every setting" {
  for hundredths in 100..=6400 {
    region = Region.shown_by(Zoom(scale: F64(hundredths) / 100.0, x: 0.5, y: 0.5))
    expect region.spacing() <= region.grid() <= min(4 * region.spacing(), 32)
    if hundredths == 6400 { expect region.grid() == 1 }
  }
}
