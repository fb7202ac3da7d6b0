// Advice for someone who's stuck.
import ./game { Trail }
import ./kitchen { Kitchen, Route }
import ./solver { is_tangled }
import ./spot { Turn }

part hint_proof

// `to_go` counts the turn that's advised. `undo_at_least` goes back to a kitchen that the solver
// gave up on, which may be lost as well.
pub type Hint =
  | turn(turn: Turn, to_go: Int)
  | undo(turns: Int)
  | undo_at_least(turns: Int)
  | hopeless
  | unsure

// Returns none if the game has been won.
pub fn hint_for(trail: Trail) -> Hint? {
  claim (result is none) == (trail.kitchen().verdict() == :won)
  claim if result is some(hint) { hint.is_true_of(trail) }

  match solver.solve(trail.kitchen()) {
    :route(turns) => {
      proof first_turn_gets_nearer(trail.kitchen(), turns)
      Hint.turn(try turns.first(), turns.size)
    }
    :too_tangled => Hint.unsure
    :impossible => find_fatal_turn(trail)
  }
}

spec fn Hint.is_true_of(self, trail: Trail) -> Bool {
  made = trail.mark
  match self {
    :turn(turn, to_go) => trail.kitchen().verdict() == :playing
      and trail.kitchen().has_par(to_go)
      and trail.kitchen().turned(turn).has_par(to_go - 1)
    :undo(turns) => 1 <= turns <= made
      and is_lost_from(trail, made - turns + 1)
      and trail.at(made - turns).can_be_won()
    :undo_at_least(turns) => 1 <= turns <= made
      and is_lost_from(trail, made - turns + 1)
      and is_tangled(trail.at(made - turns))
    :hopeless => is_lost_from(trail, 0)
    :unsure => is_tangled(trail.kitchen())
  }
}

// The kitchen couldn't be won once this many turns had been made, or at any time since.
spec fn is_lost_from(trail: Trail, made: Int) -> Bool {
  0 <= made and every later in made..=trail.mark { not trail.at(later).can_be_won() }
}

// Once a kitchen can't be won it stays that way, so the fatal turn can be found by halving.
fn find_fatal_turn(trail: Trail) -> Hint {
  proved require not trail.kitchen().can_be_won()
  claim result.is_true_of(trail)

  var first_untried = 0, first_lost = trail.mark, is_sure = false
  while first_untried < first_lost {
    invariant 0 <= first_untried <= first_lost <= trail.mark
    invariant if first_untried > 0 {
      if is_sure {
        trail.at(first_untried - 1).can_be_won()
      } else {
        is_tangled(trail.at(first_untried - 1))
      }
    }

    middle = (first_untried + first_lost) / 2
    answer = solver.solve(trail.kitchens[middle])
    if answer == :impossible {
      first_lost = middle
    } else {
      first_untried = middle + 1
      is_sure = answer is :route(_)
    }
  }

  prove is_lost_from(trail, first_lost) by { lost_is_for_good(trail, first_lost, trail.mark) }
  turns = trail.mark + 1 - first_lost
  if first_lost == 0 { :hopeless } else if is_sure { :undo(turns) } else { :undo_at_least(turns) }
}

// A hint in a dead end begins with these words, which lets the page show it in the warning's place.
pub const dead_end_warning = "It can't be won from here."

pub fn Hint.advice(self) -> Text {
  match self {
    :turn(turn, 1) => "Turn {turn.name}, and you're done."
    :turn(turn, to_go) => "Turn {turn.name}. You're {to_go} turns from done."
    :undo(turns) => "{dead_end_warning} Undo {turns.with_noun("turn", "turns")}."
    :undo_at_least(turns) => "{dead_end_warning} Undo at least {turns.with_noun("turn", "turns")}."
    :hopeless => "This kitchen can't be won at all. Blame whoever built it."
    :unsure => "This kitchen is too tangled for hints just now."
  }
}
