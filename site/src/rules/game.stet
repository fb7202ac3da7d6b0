// One person's go at one kitchen.
import ./kitchen { Kitchen, allows_fewer, is_unfinished_on_the_way, nothing_is_lost }
import ./laws { has_same_pieces, keeps_fixtures }
import ./spot { Turn }

part game_proof

// What a player can do to a game.
pub type Move = turn | undo | redo | jump | restart

// The turns since the last restart, including any that have been undone. Mark 0 is the start, and
// each turn leads to the next mark. `kitchens` has one for every mark, and `mark` is the present
// one.
pub type Trail {
  pub readonly start: Kitchen,
  pub readonly turns: List<Turn>,
  pub readonly kitchens: List<Kitchen>,
  pub readonly mark: Int,
}
  claim 0 <= @mark <= @turns.size
  claim @start.allows(@turns)
  claim @kitchens.size == @turns.size + 1
  claim every made, kitchen in @kitchens { identical(kitchen, @start.after(@turns[..made])) }
  claim every made in 0..@turns.size { @kitchens[made].verdict() == :playing }

// The kitchen once this many of the turns had been made.
pub spec fn Trail.at(self, made: Int) -> Kitchen {
  require 0 <= made <= @turns.size

  @start.after(@turns[..made])
}

fn Trail.new(take start: Kitchen) -> Trail {
  Trail { start, turns: [], kitchens: [start], mark: 0 }
}

// Makes all the turns. Returns none if the game would be over before the last.
pub fn Trail.of(start: Kitchen, turns: [Turn]) -> Trail? {
  claim (result is none) == not start.allows(turns)
  claim if result is some(trail) {
    identical(trail.start, start) and trail.turns == turns and trail.mark == turns.size
  }

  var trail = Trail(start)
  for made, turn in turns {
    invariant identical(trail.start, start) and trail.turns == turns[..made] and trail.mark == made

    proof is_unfinished_on_the_way(start, turns, made)
    if trail.kitchen().verdict() != :playing { return none }
    trail.advance(turn)
  }

  trail
}

// The turns that lead to the present mark, and those that go on from it.
pub fn Trail.made(self) -> [Turn] { @turns[..@mark] }
pub fn Trail.ahead(self) -> [Turn] { @turns[@mark..] }

pub fn Trail.next_turn(self) -> Turn? { @turns.get(@mark) }

pub fn Trail.kitchen(self) -> read Kitchen {
  claim identical(result, @start.after(@turns[..@mark]))
  claim has_same_pieces(@start.grid, result.grid)
  claim keeps_fixtures(@start.grid, result.grid)

  proof nothing_is_lost(@start, @turns[..@mark])
  @kitchens[@mark]
}

fn Trail.advance(edit self, turn: Turn) {
  proved require @kitchen().verdict() == :playing

  if @next_turn() != turn {
    proof allows_fewer(@start, @turns, @mark)
    next = @kitchen().turned(turn)
    @turns.truncate(@mark)
    @kitchens.truncate(@mark + 1)
    @turns.push(turn)
    @kitchens.push(next)
  }

  @mark += 1
}

// `abandoned` is the trail that a restart cut short, for as long as the new one is empty.
pub type Game { pub readonly trail: Trail, abandoned: Trail? }
  claim if @abandoned is some(trail) {
    identical(trail.start, @trail.start) and trail.mark > 0 and @trail.turns == []
  }
  // Nothing that's done to a game changes the kitchen that it starts from.
  claim every method { identical(@trail.start, old @trail.start) }

pub fn Game.new(start: Kitchen) -> Game {
  claim identical(result.trail.start, start) and identical(result.trail.kitchen(), start)
  claim result.trail.turns == [] and not result.can_undo()

  Game { trail: Trail(start), abandoned: none }
}

// Picks a game up from the turns behind its mark and ahead of it. One that was left at a win, or
// whose turns can't all be made, has an empty trail.
pub fn Game.resume(start: Kitchen, made: [Turn], ahead: [Turn]) -> Game {
  claim identical(result.trail.start, start) and result.abandoned is none
  claim result.trail.kitchen().verdict() != :won or start.verdict() == :won
  claim if start.allows(made + ahead) and not start.is_won_by(made) {
    result.trail.turns == made + ahead and result.trail.mark == made.size
  } else {
    result.trail.turns == []
  }

  var trail = Trail.of(start, made + ahead) else return Game(start)
  trail.mark = made.size
  if trail.kitchen().verdict() == :won { Game(start) } else { Game { trail, abandoned: none } }
}

// Returns false if the game is over.
pub fn Game.turn(edit self, turn: Turn) -> Bool {
  spec was = old @trail
  claim result == (was.kitchen().verdict() == :playing)
  claim if result { @trail.made() == was.made() + [turn] } else { identical(self, old self) }

  // The turn that's next on the trail keeps the rest of it, and the other drops the rest.
  claim if was.mark < was.turns.size and was.turns[was.mark] == turn {
    result and @trail.turns == was.turns
  } else if result {
    @trail.turns == was.made() + [turn]
  }

  if @trail.kitchen().verdict() != :playing { return false }
  @abandoned = none
  @trail.advance(turn)
  true
}

// Returns false if the game is there already, or there's no such mark.
pub fn Game.go_to(edit self, mark: Int) -> Bool {
  claim result == (0 <= mark <= old @trail.turns.size and mark != old @trail.mark)
  claim if result { @trail.mark == mark } else { identical(self, old self) }
  claim @trail.turns == old @trail.turns and identical(@abandoned, old @abandoned)

  if not (0 <= mark <= @trail.turns.size) or mark == @trail.mark { return false }
  @trail.mark = mark
  true
}

pub fn Game.can_undo(self) -> Bool {
  claim result == (@trail.mark > 0 or (@trail.turns == [] and @abandoned is not none))

  @trail.mark > 0 or @abandoned is not none
}

// Goes back a mark, or on an empty trail takes back the restart that began it. Returns false if
// there's neither to do.
pub fn Game.undo(edit self) -> Bool {
  spec was = old @trail
  claim result == (old self).can_undo()

  // It never throws away a turn of the trail on screen.
  claim was.turns == [] or @trail.turns == was.turns

  claim if was.mark > 0 {
    @trail.mark == was.mark - 1
      and @trail.turns == was.turns
      and identical(@abandoned, old @abandoned)
  }

  claim if was.mark == 0 {
    if old @abandoned is some(trail) {
      identical(@trail, trail) and @abandoned is none
    } else {
      identical(self, old self)
    }
  }

  if @trail.mark > 0 { @trail.mark -= 1 } else { @trail = @abandoned.take() else return false }

  true
}

// A restart can be undone, so a slip of the finger costs nothing. Returns false at mark 0.
pub fn Game.restart(edit self) -> Bool {
  claim result == (old @trail.mark > 0)
  claim @trail.mark == 0 and identical(@trail.kitchen(), old @trail.start)
  claim if old @trail.mark == 0 {
    identical(self, old self)
  } else {
    @trail.turns == [] and identical(@abandoned, some(old @trail))
  }

  if @trail.mark == 0 { return false }
  fresh = Trail(@trail.start)
  @abandoned = replace(edit @trail, fresh)
  true
}
