part of survey

// Follows the quarters that hold a launch, down to one that has been finished.
pub proof fn has_finished_square(
  survey: Survey,
  cell: Cell,
  launch: Launch,
  grid: Int,
  spacing: Int,
) {
  require survey.has_settled(cell, grid, spacing), cell.holds(launch)
  decreases cell.side
  claim any square: Cell {
    square.holds(launch) and survey.has_finished(square, grid, spacing)
  }

  if not survey.has_finished(cell, grid, spacing) {
    if cell.quarters().first_where(it => it.holds(launch)) is some(quarter) {
      has_finished_square(survey, quarter, launch, grid, spacing)
    }
  }
}
