part of surveyor

// `begun` is the request that the blocks were listed for.
proof fn settled_blocks_complete_it(
  survey: Survey,
  request: Request,
  begun: Request,
  blocks: [Cell],
  grid: Int,
  spacing: Int,
) {
  require begun == request or identical(begun, request)
  require every block: Cell { blocks.has(block) == begun.needs(block) }
  require every block in blocks { survey.has_settled(block, grid, spacing) }
  claim is_complete(survey, request, grid, spacing)

  prove every launch: Launch {
    if request.shows(launch) { survey.has_finished_at(launch, grid, spacing) }
  } by {
    block = block_around(launch)
    if begun.patches.first_where(it => it.covers(launch)) is some(patch) {
      nearest_is_covered(patch, block, launch)
    }

    prove begun.region.shows(launch)
    prove blocks.has(block)
    has_finished_square(survey, block, launch, grid, spacing)
  }
}
