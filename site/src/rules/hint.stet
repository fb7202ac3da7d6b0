// Advice for someone who's stuck.
import ./game { Run }
import ./solver
import ./spot { Turn }

// `to_go` counts the turn that's advised.
pub type Hint = turn(turn: Turn, to_go: Int) | undo(turns: Int) | hopeless | unsure

// Returns none if the game has been won.
pub fn hint_for(run: Run) -> Hint? {
  match solver.solve(run.kitchen) {
    :route(turns) => Hint.turn(try turns.first(), turns.size)
    :too_tangled => Hint.unsure
    :impossible => way_back(run)
  }
}

// Once a kitchen can't be won it stays that way, so the fatal turn can be found by halving.
fn way_back(run: Run) -> Hint {
  visited = run.earlier + [run.kitchen]
  first_lost = visited.partition_point(kitchen => solver.solve(kitchen) != :impossible)
  if first_lost == 0 { :hopeless } else { :undo(visited.size - first_lost) }
}

pub fn Hint.advice(self) -> Text {
  match self {
    :turn(turn, 1) => "Turn {turn.name}, and you're done."
    :turn(turn, to_go) => "Turn {turn.name}. You're {to_go} turns from done."
    :undo(turns) => "It can't be won from here. Undo {turns.with_noun("turn", "turns")}."
    :hopeless => "This kitchen can't be won at all. Blame whoever built it."
    :unsure => "This kitchen is too tangled for hints just now."
  }
}
