import ../handful { Handful }
import ../journal { Attempt }

fn face_at(journal: Journal, surface: Surface, speed: Int, spin: Int, tray: Tray? = none) -> Face? {
  Point.on(surface, Launch { speed, spin }, journal, tray).face
}

fn after_one_toss(call: Face?) -> Journal {
  var made = Journal()
  made.record(Attempt { surface: :felt, launch: Launch { speed: 2400, spin: 2000 }, call })
  made
}

test "a patch gives each face as far as its rim, on its own surface" {
  charted = after_one_toss(Face.heads)
  expect [1999, 2000, 2319, 2322, 2801].map(speed => face_at(charted, :felt, speed, 2000))
    == [none, some(:tails), some(:edge), some(:heads), none]
  expect face_at(charted, :felt, 2640, 2320) == some(:tails)
  expect face_at(charted, :felt, 2641, 2320) is none
  expect face_at(charted, :wood, 2400, 2000) is none
}

test "a dot with no patch gives its own face, and not its neighbor's" {
  dotted = after_one_toss(each(none, some(Face.tails)))
  expect face_at(dotted, :felt, 2400, 2000) == some(:heads)
  expect face_at(dotted, :felt, 2401, 2000) is none and face_at(dotted, :stone, 2400, 2000) is none
}

test "a handful gives the faces of its coins while its tray shows, and none between them" {
  aim = Launch { speed: 2400, spin: 2000 }
  thrown = Handful { surface: :felt, aim, hand: :wild, call: none }
  var seen = Journal()
  seen.record_handful(thrown)
  tray = Tray(thrown)
  expect [2100, 2400, 2401, 2760].map(speed => face_at(seen, :felt, speed, 2000, tray: tray))
    == [some(:tails), some(:heads), none, none]
  expect face_at(seen, :stone, 2400, 2000, tray: tray) is none
  expect face_at(seen, :felt, 2400, 2000) is none
}
