// One person's go at one kitchen.
import ./kitchen { Kitchen, is_unfinished_on_the_way, nothing_is_lost }
import ./laws { has_same_pieces, keeps_fixtures }
import ./spot { Turn }

// What a player can do to a game.
pub type Move = turn | undo | restart

// The turns since the last restart. `earlier` has the kitchen as it was before each of them.
pub type Run {
  pub readonly start: Kitchen,
  pub readonly kitchen: Kitchen,
  pub readonly turns: List<Turn>,
  pub readonly earlier: List<Kitchen>,
}
  claim identical(@kitchen, @start.after(@turns))
  claim @start.allows(@turns)
  claim @earlier.size == @turns.size
  claim every made, kitchen in @earlier { identical(kitchen, @start.after(@turns[..made])) }
  claim every kitchen in @earlier { kitchen.verdict() == :playing }
  claim has_same_pieces(@start.grid, @kitchen.grid)
  claim keeps_fixtures(@start.grid, @kitchen.grid)

// The kitchen once this many of the turns had been made.
pub spec fn Run.at(self, made: Int) -> Kitchen {
  require 0 <= made <= @turns.size

  @start.after(@turns[..made])
}

fn Run.new(take start: Kitchen) -> Run { Run { start, kitchen: start, turns: [], earlier: [] } }

fn Run.advance(edit self, turn: Turn) {
  proved require @kitchen.verdict() == :playing

  next = @kitchen.turned(turn)
  @earlier.push(replace(edit @kitchen, next))
  @turns.push(turn)
}

fn Run.take_back(edit self) {
  @kitchen = @earlier.pop() else return
  _ = @turns.pop()
  proof nothing_is_lost(@start, @turns)
}

// `abandoned` has the run that each restart cut short, with the latest last.
pub type Game { pub readonly run: Run, abandoned: List<Run> }
  claim every run in @abandoned {
    identical(run.start, @run.start) and not run.turns.is_empty()
  }
  // Nothing that's done to a game changes the kitchen that it starts from.
  claim every method { identical(@run.start, old @run.start) }

pub fn Game.new(start: Kitchen) -> Game {
  claim identical(result.run.start, start) and identical(result.run.kitchen, start)
  claim result.run.turns == [] and not result.can_undo()

  Game { run: Run(start), abandoned: [] }
}

// Picks a game up from its turns. One that they win, or that they can't all be made in, is back at
// its start.
pub fn Game.resume(start: Kitchen, turns: [Turn]) -> Game {
  claim identical(result.run.start, start) and result.abandoned.is_empty()
  claim result.run.kitchen.verdict() != :won or start.verdict() == :won
  claim if start.allows(turns) and not start.is_won_by(turns) {
    result.run.turns == turns
  } else {
    result.run.turns == []
  }

  var game = Game(start)
  for made, turn in turns {
    invariant game.run.turns == turns[..made]

    proof is_unfinished_on_the_way(start, turns, made)
    if not game.turn(turn) { return Game(start) }
  }

  if game.run.kitchen.verdict() == :won { Game(start) } else { game }
}

// Returns false if the game is over.
pub fn Game.turn(edit self, turn: Turn) -> Bool {
  claim result == (old @run.kitchen.verdict() == :playing)
  claim if result { @run.turns == old @run.turns + [turn] } else { identical(@run, old @run) }
  claim identical(@abandoned, old @abandoned)

  if @run.kitchen.verdict() != :playing { return false }
  @run.advance(turn)
  true
}

pub fn Game.can_undo(self) -> Bool {
  claim result == (@run.turns.size + @abandoned.size > 0)

  not @run.turns.is_empty() or not @abandoned.is_empty()
}

// Takes back the last turn, or if there's been none since a restart, takes back the restart.
pub fn Game.undo(edit self) {
  spec turns = old @run.turns
  claim if not turns.is_empty() {
    @run.turns == turns[..turns.size - 1] and identical(@abandoned, old @abandoned)
  }

  claim if turns.is_empty() {
    if (old @abandoned).is_empty() {
      identical(self, old self)
    } else {
      identical(@abandoned + [@run], old @abandoned)
    }
  }

  if not @run.turns.is_empty() {
    @run.take_back()
  } else if @abandoned.pop() is some(run) {
    @run = run
  }
}

// A restart can be undone, so a slip of the finger costs nothing.
pub fn Game.restart(edit self) {
  claim @run.turns == [] and identical(@run.kitchen, old @run.start)
  claim if (old @run.turns).is_empty() {
    identical(self, old self)
  } else {
    identical(@abandoned, old @abandoned + [old @run])
  }

  if @run.turns.is_empty() { return }
  fresh = Run(@run.start)
  @abandoned.push(replace(edit @run, fresh))
}

// These two are never called. Their claims say that Undo puts the whole game back as it was.
pub fn undoes_a_turn(game: Game, turn: Turn) -> ProofOnly<Bool> {
  claim result

  var later = copy game
  if later.turn(turn) { later.undo() }
  proof_only(identical(later, game))
}

pub fn undoes_a_restart(game: Game) -> ProofOnly<Bool> {
  claim result

  var later = copy game
  later.restart()
  if not game.run.turns.is_empty() { later.undo() }
  proof_only(identical(later, game))
}

// Nor is this. It says that a game's turns are all that has to be kept: unless it was won, the same
// pieces come back, with every earlier kitchen for Undo.
pub fn resumes_exactly(game: Game) -> ProofOnly<Bool> {
  claim if game.run.kitchen.verdict() != :won { result }

  resumed = Game.resume(game.run.start, game.run.turns)
  proof_only(identical(resumed.run, game.run))
}
