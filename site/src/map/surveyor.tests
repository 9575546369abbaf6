import extra/zoomable/zoom { Zoom }
import ../colors
import ../launch { Launch, Setting }
import ../toss { outcome }

// A close view of a border on felt, which has slivers of edge in it.
const close_up = Request {
  surface: :felt,
  patches: [Patch { center: Launch { speed: 2320, spin: 2000 }, radius: 320 }],
  region: Region { left: 2290.0, bottom: 1970.0, side: 70.0 },
  shows_samples: true,
}

fn finish(edit surveyor: Surveyor, request: Request) -> Progress {
  loop {
    progress = surveyor.take_turn(request)
    if progress.is_done { return progress }
  }
}

data Audit { samples: Int = 0, wrong_samples: Int = 0, filled: Int = 0, wrongly_filled: Int = 0 }

// Compares every pixel that's painted with a toss of its own.
fn audit(shown: Picture, surface: Surface) -> Audit {
  var found = Audit {}
  for i in 0..shown.side * shown.side {
    opacity = shown.pixels[i * 4 + 3]
    if opacity == 0 { continue }
    speed = shown.speed + i % shown.side * shown.spacing
    spin = shown.spin - i / shown.side * shown.spacing
    is_wrong = shown.pixels[i * 4] != colors.of_face(outcome(surface, Launch { speed, spin })).red
    if opacity == 255 {
      found.samples += 1
      if is_wrong { found.wrong_samples += 1 }
    } else {
      found.filled += 1
      if is_wrong { found.wrongly_filled += 1 }
    }
  }

  found
}

// One of these slivers runs between the corners of every block that it crosses.
test "close up, every setting is tossed" {
  set_time_limit(2m)
  var surveyor = Surveyor()
  expect audit(finish(edit surveyor, close_up).picture, :felt) == Audit { samples: 72 * 72 }
}

test "further out, under half as many tosses give the same picture, but for some lone settings" {
  set_time_limit(2m)
  var surveyor = Surveyor()
  wider = Request { ..close_up, region: Region { left: 2240.0, bottom: 1920.0, side: 142.0 } }
  found = audit(finish(edit surveyor, wider).picture, :felt)
  expect found.samples + found.filled == 144 * 144 and found.samples < found.filled

  // Six settings here differ from all the samples around them, which gives no sign of where to
  // look.
  expect found.wrong_samples == 0 and found.wrongly_filled == 6
}

test "a change of surface partway through leaves no trace of the other" {
  set_time_limit(2m)
  var surveyor = Surveyor()
  for _ in 0..3 { _ = surveyor.take_turn(close_up) }
  on_wood = Request { ..close_up, surface: :wood }
  var fresh = Surveyor()
  progress = finish(edit surveyor, on_wood)
  expect progress == finish(edit fresh, on_wood)
  expect audit(progress.picture, :wood).wrong_samples == 0
}

test "nothing is sampled away from the patches" {
  var surveyor = Surveyor()
  elsewhere = Request { ..close_up, region: Region { left: 1000.0, bottom: 1000.0, side: 500.0 } }
  expect finish(edit surveyor, elsewhere).sample_count == 0
  expect finish(edit surveyor, Request { ..close_up, patches: [] }).sample_count == 0
}

test "a patch in a corner of the map stops at its edges" {
  set_time_limit(2m)
  corner = each(800, 4000)
  var surveyor = Surveyor()
  request = Request {
    ..close_up,
    patches: [Patch { center: Launch { speed: corner, spin: corner }, radius: 320 }],
    region: Region { left: F64(corner - 20), bottom: F64(corner - 19), side: 39.0 },
  }

  found = audit(finish(edit surveyor, request).picture, :felt)
  expect found.samples + found.filled == 21 * 21 and found.wrong_samples == 0
}

data Borders { sampled: Int = 0, guessed: Int = 0 }

// Counts the pairs of neighboring pixels whose colors differ, by whether both are samples.
fn borders_in(shown: Picture) -> Borders {
  var found = Borders {}
  for row in 0..shown.side - 1 {
    for column in 0..shown.side - 1 {
      here = (row * shown.side + column) * 4
      for neighbor in [here + 4, here + shown.side * 4] {
        opacity = min(shown.pixels[here + 3], shown.pixels[neighbor + 3])
        if opacity == 0 or shown.pixels[here] == shown.pixels[neighbor] { continue }
        if opacity == 255 { found.sampled += 1 } else { found.guessed += 1 }
      }
    }
  }

  found
}

// A patch that's a fifth as wide as the view, around a point that's near a border on each surface.
fn view_at(scale: F64, surface: Surface) -> Request {
  radius = (320.0 / scale).to_int_clamped()
  Request {
    surface,
    patches: [Patch { center: Launch { speed: 2320, spin: 2000 }, radius }],
    region: Region.shown_by(Zoom(scale: scale, x: 0.475, y: 0.625)),
    shows_samples: true,
  }
}

test "on each surface and at each zoom, the color changes only between two true samples" {
  set_time_limit(2m)
  surface = each(Surface.felt, Surface.wood, Surface.stone)
  var surveyor = Surveyor()
  shown = finish(edit surveyor, view_at(each(1.0, 2.0, 4.0, 8.0, 16.0), surface)).picture
  borders = borders_in(shown)
  expect borders.guessed == 0 and borders.sampled > 0
  expect audit(shown, surface).wrong_samples == 0
}

// The pixels that are in a patch and in view, but have no color.
fn holes_in(shown: Picture, request: Request) -> Int {
  var holes = 0
  for i in 0..shown.side * shown.side {
    if shown.pixels[i * 4 + 3] != 0 { continue }
    speed = Setting.of(shown.speed + i % shown.side * shown.spacing) else continue
    spin = Setting.of(shown.spin - i / shown.side * shown.spacing) else continue
    is_in_view = (request.region.place(speed, spin) - 0.5).max_abs_component() <= 0.5
    if is_in_view and request.patches.any(it => it.covers(Launch { speed, spin })) { holes += 1 }
  }

  holes
}

type Scale = Int where 1 <= it <= 64

fn view_around(center: Launch, scale: Scale, surface: Surface) -> Request {
  side = 3201.0 / F64(scale)
  Request {
    surface,
    patches: [Patch { center, radius: 20 }],
    region: Region {
      left: F64(center.speed) - side / 3.0,
      bottom: F64(center.spin) - side / 2.0,
      side,
    },
    shows_samples: true,
  }
}

test "a survey that was interrupted by a zoom leaves no hole or guessed border" (
  surface: Surface,
  center: Launch,
  first: Scale,
  second: Scale,
) {
  set_time_limit(2m)
  var surveyor = Surveyor()
  for _ in 0..3 { _ = surveyor.take_turn(view_around(center, first, surface)) }
  request = view_around(center, second, surface)
  shown = finish(edit surveyor, request).picture
  expect holes_in(shown, request) == 0 and borders_in(shown).guessed == 0
}

test "after zooming out, a close view's samples aren't painted on the pixels beside them" {
  set_time_limit(2m)
  var surveyor = Surveyor()
  _ = finish(edit surveyor, view_at(16.0, :stone))
  found = audit(finish(edit surveyor, view_at(1.0, :stone)).picture, :stone)
  expect found.samples > 0 and found.wrong_samples == 0
}
