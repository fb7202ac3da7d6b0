// One person's go at one kitchen.
import extra/undo
import ./kitchen { Kitchen }
import ./laws { has_same_pieces, keeps_fixtures }
import ./spot { Turn }

// Undo only ever swaps one Run for another, so it can't break these claims either.
pub type Run {
  pub readonly start: Kitchen,
  pub readonly kitchen: Kitchen,
  pub readonly turns: List<Turn>,
}
  claim identical(@kitchen, @start.after(@turns))
  claim has_same_pieces(@start.grid, @kitchen.grid)
  claim keeps_fixtures(@start.grid, @kitchen.grid)

fn Run.new(take start: Kitchen) -> Run { Run { start, kitchen: start, turns: [] } }

pub type Game { pub readonly run: Run, history: undo.History<Run> }

pub fn Game.new(start: Kitchen) -> Game {
  Game { run: Run(start), history: undo.History<Run>.new() }
}

// Returns false if the game is over.
pub fn Game.turn(edit self, turn: Turn) -> Bool {
  claim result == (old @run.kitchen.verdict() == :playing)
  claim if result { @run.turns == old @run.turns + [turn] } else { identical(@run, old @run) }

  if @run.kitchen.verdict() != :playing { return false }
  @history.record(@run)
  @run = Run { ..@run, kitchen: @run.kitchen.turned(turn), turns: @run.turns + [turn] }
  true
}

pub fn Game.can_undo(self) -> Bool { @history.can_undo() }

pub fn Game.undo(edit self) { @history.undo(edit @run) }

// A restart can be undone, so a slip of the finger costs nothing.
pub fn Game.restart(edit self) {
  if @run.turns.is_empty() { return }
  @history.record(@run)
  @run = Run(@run.start)
}
