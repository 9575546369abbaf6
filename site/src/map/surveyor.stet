// Surveys the patches that are in view, a little at a time and from coarse to fine.
import ../launch { Launch, Surface }
import ../patch { Patch }
import ./cell { Cell, block_around, blocks_under, nearest_is_covered }
import ./picture { Picture }
import ./region { Region }
import ./survey { Survey, has_finished_square }

part proofs/surveyor

const cells_a_turn = 600

// A survey that has grown past this is begun again at the next request, to limit its memory.
const most_samples_kept = 500_000

pub data Request { surface: Surface, patches: List<Patch>, region: Region, shows_samples: Bool }
pub data Progress { surface: Surface, picture: Picture, sample_count: Int, is_done: Bool }

pub type Surveyor {
  surveys: List<Survey> = Surface.all.map(surface => Survey(surface)),
  request: Request? = none,
  blocks: List<Cell> = [],
  // The cells to examine, with the next one last.
  waiting: List<Cell> = [],
}
  // No surface is ever shown another's samples.
  claim @surveys.size == 3 and every surface: Surface { @surveys[Int(surface)].surface == surface }
  claim if @request is some(request) {
    every block: Cell { @blocks.has(block) == request.needs(block) }
  }
  // No block is forgotten between turns.
  claim if @request is some(request) {
    is_on_course(@surveys[Int(request.surface)], @blocks, @waiting)
  }

spec fn is_on_course(survey: Survey, blocks: [Cell], waiting: [Cell]) -> Bool {
  every block in blocks { survey.has_corners_of(block) or waiting.has(block) }
    and every cell in waiting { survey.can_examine(cell) }
}

pub fn Surveyor.new() -> Surveyor { Surveyor {} }

pub fn Surveyor.take_turn(edit self, request: Request) -> Progress {
  claim result.surface == request.surface

  // A finished survey leaves no disagreeing neighbors unsplit, whatever was asked for before.
  claim if result.is_done {
    is_complete(
      @surveys[Int(request.surface)],
      request,
      request.region.grid(),
      request.region.spacing(),
    )
  }

  // Close up, no sliver can hide from the player.
  claim if result.is_done and request.region.side <= 140.0 {
    every launch: Launch {
      if request.shows(launch) { @surveys[Int(request.surface)].has_sampled(launch) }
    }
  }

  edit survey = @surveys[Int(request.surface)]
  if @request != some(request) {
    if survey.sample_count() > most_samples_kept { survey = Survey(request.surface) }
    @request = request
    @blocks = blocks_under(request.patches).filter(block => request.region.overlaps(block))
    @waiting = @blocks.filter(block => not block.corners().all(it => survey.has_sampled(it)))
  }

  spacing = request.region.spacing()
  grid = request.region.grid()
  for _ in 0..cells_a_turn {
    invariant survey.surface == request.surface and is_on_course(survey, @blocks, @waiting)

    survey.examine(@waiting.pop() else break, grid)
  }

  if @waiting.is_empty() {
    @waiting = survey.unsplit_cells(@blocks, spacing).filter(it => survey.needs_splitting(it, grid))
  }

  proof if @waiting.is_empty() and @request is some(begun) {
    settled_blocks_complete_it(survey, request, begun, @blocks, grid, spacing)
  }

  Progress {
    surface: survey.surface,
    picture: picture.paint(survey, @blocks, request.region, request.shows_samples),
    sample_count: survey.sample_count(),
    is_done: @waiting.is_empty(),
  }
}

spec fn Request.needs(self, block: Cell) -> Bool {
  block.is_block_under(@patches) and @region.overlaps(block)
}

spec fn Request.shows(self, launch: Launch) -> Bool {
  @region.shows(launch) and any patch in @patches { patch.covers(launch) }
}

// Every setting that the player can see is in a square that needs no more samples.
spec fn is_complete(survey: Survey, request: Request, grid: Int, spacing: Int) -> Bool {
  every launch: Launch {
    if request.shows(launch) { survey.has_finished_at(launch, grid, spacing) }
  }
}
