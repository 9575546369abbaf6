// Surveys the patches that are in view, a little at a time and from coarse to fine.
import ../launch { Surface }
import ../patch { Patch }
import ./cell { Cell, blocks_under }
import ./picture { Picture }
import ./region { Region }
import ./survey { Survey }

const cells_a_turn = 600

// A survey that has grown past this is begun again at the next request, to limit its memory.
const most_samples_kept = 500_000

pub data Request { surface: Surface, patches: List<Patch>, region: Region, shows_samples: Bool }
pub data Progress { surface: Surface, picture: Picture, sample_count: Int, is_done: Bool }

pub type Surveyor {
  surveys: List<Survey> = Surface.all.map(surface => Survey(surface)),
  request: Request? = none,
  blocks: List<Cell> = [],
  // The cells to examine, with the next one last.
  waiting: List<Cell> = [],
}

pub fn Surveyor.new() -> Surveyor { Surveyor {} }

pub fn Surveyor.take_turn(edit self, request: Request) -> Progress {
  edit survey = @surveys[Int(request.surface)]
  if @request != some(request) {
    if survey.sample_count() > most_samples_kept { survey = Survey(request.surface) }
    @request = request
    @blocks = blocks_under(request.patches).filter(block => request.region.overlaps(block))
    @waiting = @blocks.filter(block => not block.corners().all(it => survey.has_sampled(it)))
  }

  spacing = request.region.spacing()
  grid = request.region.grid()
  for _ in 0..cells_a_turn { survey.examine(@waiting.pop() else break, grid) }
  if @waiting.is_empty() {
    @waiting = survey.unsplit_cells(@blocks, spacing).filter(it => survey.needs_splitting(it, grid))
  }

  Progress {
    surface: survey.surface,
    picture: picture.paint(survey, @blocks, request.region, request.shows_samples),
    sample_count: survey.sample_count(),
    is_done: @waiting.is_empty(),
  }
}
