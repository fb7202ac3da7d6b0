// Advice for someone who's stuck.
import ./game { Run }
import ./kitchen { Kitchen, Route }
import ./solver { is_tangled }
import ./spot { Turn }

part hint_proof

// `to_go` counts the turn that's advised. `undo_at_least` goes back to a kitchen that the solver
// gave up on, which may be lost as well.
pub type Hint =
  | turn(turn: Turn, to_go: Int)
  | undo(turns: Int)
  | undo_at_least(turns: Int)
  | hopeless
  | unsure

// Returns none if the game has been won.
pub fn hint_for(run: Run) -> Hint? {
  claim (result is none) == (run.kitchen.verdict() == :won)
  claim if result is some(hint) { hint.is_true_of(run) }

  match solver.solve(run.kitchen) {
    :route(turns) => {
      proof first_turn_gets_nearer(run.kitchen, turns)
      Hint.turn(try turns.first(), turns.size)
    }
    :too_tangled => Hint.unsure
    :impossible => way_back(run)
  }
}

spec fn Hint.is_true_of(self, run: Run) -> Bool {
  made = run.turns.size
  match self {
    :turn(turn, to_go) => run.kitchen.verdict() == :playing
      and run.kitchen.has_par(to_go)
      and run.kitchen.turned(turn).has_par(to_go - 1)
    :undo(turns) => 1 <= turns <= made
      and is_lost_from(run, made - turns + 1)
      and run.at(made - turns).can_be_won()
    :undo_at_least(turns) => 1 <= turns <= made
      and is_lost_from(run, made - turns + 1)
      and is_tangled(run.at(made - turns))
    :hopeless => is_lost_from(run, 0)
    :unsure => is_tangled(run.kitchen)
  }
}

// The kitchen couldn't be won once this many turns had been made, or at any time since.
spec fn is_lost_from(run: Run, made: Int) -> Bool {
  0 <= made and every later in made..=run.turns.size { not run.at(later).can_be_won() }
}

// Once a kitchen can't be won it stays that way, so the fatal turn can be found by halving.
fn way_back(run: Run) -> Hint {
  proved require not run.kitchen.can_be_won()
  claim result.is_true_of(run)

  var first_untried = 0, first_lost = run.turns.size, is_sure = false
  while first_untried < first_lost {
    invariant 0 <= first_untried <= first_lost <= run.turns.size
    invariant if first_untried > 0 {
      if is_sure {
        run.at(first_untried - 1).can_be_won()
      } else {
        is_tangled(run.at(first_untried - 1))
      }
    }

    middle = (first_untried + first_lost) / 2
    answer = solver.solve(run.earlier[middle])
    if answer == :impossible {
      first_lost = middle
    } else {
      first_untried = middle + 1
      is_sure = answer is :route(_)
    }
  }

  prove is_lost_from(run, first_lost) by { lost_is_for_good(run, first_lost, run.turns.size) }
  turns = run.turns.size + 1 - first_lost
  if first_lost == 0 { :hopeless } else if is_sure { :undo(turns) } else { :undo_at_least(turns) }
}

pub fn Hint.advice(self) -> Text {
  match self {
    :turn(turn, 1) => "Turn {turn.name}, and you're done."
    :turn(turn, to_go) => "Turn {turn.name}. You're {to_go} turns from done."
    :undo(turns) => "It can't be won from here. Undo {turns.with_noun("turn", "turns")}."
    :undo_at_least(turns) =>
      "It can't be won from here. Undo at least {turns.with_noun("turn", "turns")}."
    :hopeless => "This kitchen can't be won at all. Blame whoever built it."
    :unsure => "This kitchen is too tangled for hints just now."
  }
}
