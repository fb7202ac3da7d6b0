// A kitchen between moves, and the one move that there is.
import ./gravity { Beat, events_of, explains_pairs, fallen, falls_are_alike, is_settled, settle }
import ./grid { Grid, most_energy, only_numbers_are_rubbed_out }
import ./laws {
  has_same_pieces, is_lawful, keeps_fixtures, keeps_lanes, passes_no_fixture, passes_no_pair,
  spares_pairs,
}
import ./spot { Side, Spot, Turn, floor_after }
import ./square { Square }

pub type Verdict = playing | won | buttered

pub type Kitchen { pub readonly grid: Grid, pub readonly floor: Side }
  claim is_settled(@grid, @floor)
  // Put more plainly, nothing loose is ever left in the air.
  claim every spot: Spot {
    if @grid.at(spot) is :loose(_) { @grid.at(spot.toward(@floor)) != :empty }
  }

// Anything that the grid has in the air is dropped first.
pub fn Kitchen.new(take grid: Grid) -> Kitchen {
  claim result.floor == :south and is_lawful(old grid, result.grid, :south)
  claim if is_settled(old grid, :south) { identical(result.grid, old grid) }

  _ = settle(edit grid, :south)
  Kitchen { grid, floor: :south }
}

// Returns the fall that follows, beat by beat.
pub fn Kitchen.turn(edit self, turn: Turn) -> List<Beat> {
  claim @floor == floor_after(old @floor, turn)
  claim has_same_pieces(old @grid, @grid)
  claim keeps_fixtures(old @grid, @grid)
  claim keeps_lanes(old @grid, @grid, @floor)
  claim passes_no_fixture(old @grid, @grid, @floor)
  claim explains_pairs(events_of(result), old @grid, @grid)
  claim spares_pairs(old @grid, @grid, @floor)
  claim passes_no_pair(old @grid, @grid, @floor)
  claim @grid == fallen(old @grid, most_energy + 1, @floor)

  // The beats are what the player is shown, so they have to lead to the same place.
  claim identical(@grid, result.last()?.after else old @grid)
  claim every beat in result { is_lawful(old @grid, beat.after, @floor) }

  @floor = floor_after(@floor, turn)
  settle(edit @grid, @floor)
}

// A kitchen, without regard to which cat, slice or utensil is which.
pub type Position { grid: Grid, floor: Side }

pub fn Kitchen.position(self) -> Position { Position { grid: @grid.unnumbered(), floor: @floor } }

// Whether they differ at most in which cat, slice or utensil is which.
pub spec fn Kitchen.is_like(self, other: Kitchen) -> Bool {
  @floor == other.floor and @grid.is_like(other.grid)
}

pub proof fn positions_ignore_only_numbers(one: Kitchen, other: Kitchen) {
  claim (one.position() == other.position()) == one.is_like(other)

  only_numbers_are_rubbed_out(one.grid, other.grid)
}

// Which piece is which makes no difference to a game, so a search needs only one kitchen for each
// position.
pub proof fn positions_play_alike(one: Kitchen, other: Kitchen, turn: Turn) {
  require one.position() == other.position()
  claim one.turned(turn).position() == other.turned(turn).position()

  // The grids are alike, so they fall alike, and so they end in the same position.
  positions_ignore_only_numbers(one, other)
  falls_are_alike(one.grid, other.grid, most_energy + 1, floor_after(one.floor, turn))
  positions_ignore_only_numbers(one.turned(turn), other.turned(turn))
}

pub proof fn positions_end_alike(one: Kitchen, other: Kitchen) {
  require one.position() == other.position()
  claim one.verdict() == other.verdict()

  positions_ignore_only_numbers(one, other)
}

// Where these turns lead.
pub spec fn Kitchen.after(self, turns: [Turn]) -> Kitchen {
  last = turns.last() else return self
  @after(turns[..turns.size - 1]).turned(last)
}

// Whether a player could make these turns, with the game not ending before the last of them.
pub spec fn Kitchen.allows(self, turns: [Turn]) -> Bool {
  claim if result and not turns.is_empty() { @verdict() == :playing }

  if turns.is_empty() { return true }
  earlier = turns[..turns.size - 1]
  @allows(earlier) and @after(earlier).verdict() == :playing
}

pub proof fn is_unfinished_on_the_way(kitchen: Kitchen, turns: [Turn], made: Int) {
  require 0 <= made < turns.size
  claim if kitchen.allows(turns) { kitchen.after(turns[..made]).verdict() == :playing }

  if made < turns.size - 1 {
    is_unfinished_on_the_way(kitchen, turns[..turns.size - 1], made)
  }
}

pub proof fn allows_fewer(kitchen: Kitchen, turns: [Turn], made: Int) {
  require 0 <= made <= turns.size and kitchen.allows(turns)
  claim kitchen.allows(turns[..made])

  if made < turns.size { allows_fewer(kitchen, turns[..turns.size - 1], made) }
}

pub spec fn Kitchen.is_won_by(self, turns: [Turn]) -> Bool {
  @allows(turns) and @after(turns).verdict() == :won
}

// Any turns at all. A plain List would leave out those that are too many to fit in memory.
pub spec data Route { turns: List<Turn> }

pub spec fn Kitchen.can_be_won(self) -> Bool {
  any route: Route { @is_won_by(route.turns) }
}

// No win takes fewer turns than this.
pub spec fn Kitchen.takes_at_least(self, count: Int) -> Bool {
  every route: Route {
    if @is_won_by(route.turns) { route.turns.size >= count }
  }
}

// It can be won in this many turns, and in no fewer.
pub spec fn Kitchen.has_par(self, par: Int) -> Bool {
  @takes_at_least(par) and any route: Route { @is_won_by(route.turns) and route.turns.size == par }
}

// However many turns follow, the pieces are all there, the fixtures stay put, and whoever is home
// stays home.
pub proof fn nothing_is_lost(kitchen: Kitchen, turns: [Turn]) {
  claim has_same_pieces(kitchen.grid, kitchen.after(turns).grid)
  claim keeps_fixtures(kitchen.grid, kitchen.after(turns).grid)
}

pub fn Kitchen.turned(self, turn: Turn) -> Kitchen {
  claim terminates
  claim never panics

  // The claims about games, routes and hints are all put in terms of this function.
  claim result.floor == floor_after(@floor, turn) and is_lawful(@grid, result.grid, result.floor)

  var kitchen = copy self
  _ = kitchen.turn(turn)
  kitchen
}

pub fn Kitchen.verdict(self) -> Verdict {
  claim (result == :buttered) == any spot: Spot {
    @grid.at(spot) is :loose(:toast(_)) and spot.height(@floor, @grid.size) == 0
  }

  claim (result == :won) == every spot: Spot {
    @grid.at(spot) is not :loose(:cat(_)) | :loose(:toast(_)) | :pair(_, _)
  }

  // The scoreboard counts for itself, and shows everyone home exactly when the kitchen is won.
  claim (result == :won)
    == (@grid.cats().home == @grid.cats().total and @grid.slices().home == @grid.slices().total)

  spots = @grid.spots()
  if spots.any(spot => is_buttering(@grid, spot, @floor)) { return :buttered }
  if spots.any(spot => is_stray(@grid.at(spot))) { :playing } else { :won }
}

// Counters wipe clean. It's only the floor that mustn't be buttered.
pub fn is_buttering(grid: Grid, spot: Spot, floor: Side) -> Bool {
  grid.at(spot) is :loose(:toast(_)) and grid.at(spot.toward(floor)) == :wall
}

table is_stray(square: Square) -> Bool {
  :loose(:cat(_)) or :loose(:toast(_)) or :pair(_, _) => true
  else => false
}
