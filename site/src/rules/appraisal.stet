// Whether a kitchen that someone has built makes a puzzle.
import ./grid { Grid, homes_are_limited }
import ./kitchen { Kitchen, Route, nothing_is_lost }
import ./solver

pub table Appraisal  | is_playable: Bool {
  no_guests          | false
  too_few_baskets    | false
  too_few_plates     | false
  buttered_already   | false
  won_already        | false
  impossible         | true
  too_tangled        | true
  winnable(par: Int) | true
}

pub fn appraise(grid: Grid) -> Appraisal {
  spec start = Kitchen(grid)
  claim match result {
    :winnable(par) => par > 0 and start.has_par(par)
    :impossible => not start.can_be_won()
    :too_tangled => solver.is_tangled(start)
    :buttered_already => start.verdict() == :buttered
    :won_already => start.verdict() == :won
    :no_guests => grid.cat_count() + grid.slice_count() == 0
    :too_few_baskets => grid.baskets() < grid.cat_count()
    :too_few_plates => grid.plates() < grid.slice_count()
  }

  // Nobody is handed a game that's already over.
  claim if result.is_playable { start.verdict() == :playing }

  // Nor is anyone refused a puzzle that works.
  claim if start.verdict() == :playing and start.can_be_won() { result.is_playable }

  proof winning_takes_homes(grid)
  (cats, slices) = (grid.cats().total, grid.slices().total)
  if cats + slices == 0 { return :no_guests }
  if grid.baskets() < cats { return :too_few_baskets }
  if grid.plates() < slices { return :too_few_plates }

  kitchen = Kitchen(grid)
  if kitchen.verdict() == :buttered { return :buttered_already }
  match solver.solve(kitchen) {
    :route([]) => :won_already
    :route(turns) => :winnable(turns.size)
    :impossible => :impossible
    :too_tangled => :too_tangled
  }
}

proof fn winning_takes_homes(grid: Grid) {
  spec start = Kitchen(grid)
  claim every route: Route {
    if start.is_won_by(route.turns) {
      grid.cat_count() <= grid.baskets() and grid.slice_count() <= grid.plates()
    }
  } by {
    nothing_is_lost(start, route.turns)
    homes_are_limited(grid, start.after(route.turns).grid)
  }
}

pub fn Appraisal.par(self) -> Int? {
  if self is :winnable(par) { par } else { none }
}

pub table remark(appraisal: Appraisal) -> Text {
  :no_guests        => "It needs a cat or a slice of toast."
  :too_few_baskets  => "Every cat needs a basket."
  :too_few_plates   => "Every slice needs a plate."
  :buttered_already => "The toast would butter the floor before the first turn."
  :won_already      => "Everyone would be home before the first turn."
  :impossible       => "There's no way to win this kitchen."
  :too_tangled      => "This kitchen is too tangled to tell whether it can be won."
  :winnable(par)    => "It can be won in {par.with_noun("turn", "turns")}."
}
