import ../patch { Patch }
import ./cell { blocks_under }

test "a cell in the middle of a stripe gets just its corners" {
  var survey = Survey(:felt)
  survey.examine(Cell { speed: 2496, spin: 1984, side: 32 }, 32)
  expect survey.sample_count() == 4
  expect survey.face_at(Launch { speed: 2528, spin: 2016 }) == some(:heads)
}

test "a cell across a border is split, once" {
  block = Cell { speed: 2752, spin: 1984, side: 32 }
  var survey = Survey(:felt)
  survey.examine(block, 32)
  survey.examine(block, 32)
  unsplit = survey.unsplit_cells([block], 1)
  expect survey.sample_count() == 9
  expect unsplit.map(it => (it.speed, it.spin, it.side))
    == [(2752, 1984, 16), (2768, 1984, 16), (2752, 2000, 16), (2768, 2000, 16)]
}

test "every setting in a patch is in one of its blocks" (center: Launch, launch: Launch) {
  distance = F64(center.speed - launch.speed).hypot(F64(center.spin - launch.spin))
  blocks = blocks_under([Patch { center, radius: distance.ceil().to_int_clamped() }])
  expect blocks.any(it => 0 <= launch.speed - it.speed <= 32 and 0 <= launch.spin - it.spin <= 32)
}
