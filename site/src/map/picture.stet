// Turns a survey into pixels. A pixel that isn't a sample has the color of its cell's nearest
// corner.
import ../coin { Face }
import ../colors
import ./cell { Cell }
import ./region { Region }
import ./survey { Survey }

const opaque: u8 = 255
const faint: u8 = 60

// A square picture whose pixels are `spacing` steps apart, with four bytes for each. The speed and
// spin are those of the top left pixel.
pub data Picture { speed: Int, spin: Int, spacing: Int, side: Int, pixels: List<u8> }

// With `shows_samples`, the pixels that are filled in between the samples are faint.
pub fn paint(survey: Survey, blocks: [Cell], region: Region, shows_samples: Bool) -> Picture {
  var picture = blank_picture(region)
  for cell in survey.unsplit_cells(blocks, picture.spacing) {
    picture.fill_cell(survey, cell, if shows_samples { faint } else { opaque })
  }

  survey.for_each_sample((launch, face) => picture.plot(launch.speed, launch.spin, face, opaque))
  picture
}

fn blank_picture(region: Region) -> Picture {
  spacing = region.spacing()
  side = (region.side / F64(spacing)).ceil().to_int_clamped() + 2
  Picture {
    speed: (region.left / F64(spacing)).floor().to_int_clamped() * spacing,
    spin: ((region.bottom + region.side) / F64(spacing)).ceil().to_int_clamped() * spacing,
    spacing,
    side,
    pixels: List.filled(side * side * 4, u8(0)),
  }
}

fn Picture.fill_cell(edit self, survey: Survey, cell: Cell, opacity: u8) {
  quarters = cell.quarters()
  for i, corner in cell.corners() {
    face = survey.face_at(corner) else continue
    quarter = quarters[i]
    for up in 0..=quarter.side by @spacing {
      for across in 0..=quarter.side by @spacing {
        @plot(quarter.speed + across, quarter.spin + up, face, opacity)
      }
    }
  }
}

// Does nothing for a point that's outside the picture, or between its pixels.
fn Picture.plot(edit self, speed: Int, spin: Int, face: Face, opacity: u8) {
  at = @offset_of(speed, spin) else return
  color = colors.of_face(face)
  @pixels[at] = color.red
  @pixels[at + 1] = color.green
  @pixels[at + 2] = color.blue
  @pixels[at + 3] = opacity
}

fn Picture.offset_of(self, speed: Int, spin: Int) -> Int? {
  (across, down) = (speed - @speed, @spin - spin)
  if across % @spacing != 0 or down % @spacing != 0 { return none }
  (column, row) = (across / @spacing, down / @spacing)
  if 0 <= column < @side and 0 <= row < @side { (row * @side + column) * 4 } else { none }
}
