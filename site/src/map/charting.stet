// Keeps a worker surveying whatever part of the player's patches is in view.
import browser
import worker
import ../drawing { brush_for }
import ../game
import ../launch { Surface }
import ../saving
import ./layers { Chart }
import ./picture { Picture }
import ./surveyor { Progress, Request, Surveyor }
import ./viewport

pub var shows_samples = false
pub var is_unavailable = false

pub live patches = saving.journal.patches(game.surface)

live request = Request {
  surface: game.surface,
  patches: @patches,
  region: viewport.region,
  shows_samples: @shows_samples,
}

// The latest chart of each surface. One stays up, moved with the view, until the next is ready.
var charts = Map<Surface, Chart>()

pub live chart: Chart? = @charts.get(game.surface)

pub fn show_samples(is_shown: Bool) { @shows_samples = is_shown }

task survey_patches {
  run while saving.journal.entries.any(entry => entry.patch is not none)

  @charts.clear()
  var kept = await worker.keep(() => Surveyor()) else {
    @is_unavailable = true
    return
  }

  loop {
    asked = @request
    progress = await kept.run((edit surveyor) => surveyor.take_turn(asked))
    @charts[progress.surface] = chart_of(progress)
    if progress.is_done { await until @request != asked }
  }
}

fn chart_of(progress: Progress) -> Chart {
  Picture { speed, spin, spacing, side, pixels } = progress.picture
  image = OffscreenCanvas(side, side)
  data = ImageData(side, side)
  data.data.update((edit bytes) => bytes.copy_from(pixels))
  brush_for(image).put_image_data(data, 0, 0)
  Chart { image, speed, spin, spacing, sample_count: progress.sample_count }
}
