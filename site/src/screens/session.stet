// A game on screen. Each move is made here, and then handed on to be kept and shown.
import ../rules/game { Move }
import ../rules/hint { hint_for }
import ../rules/kept { Place }
import ../rules/kitchen { Kitchen }
import ../rules/spot { Turn }
import ../saved
import ./keys { Command }
import ./show { show }
import ./turntable { Release }

// `on.move` runs after each move that did something.
pub helper session(place: Place, start: Kitchen, on.move) {
  live kept = saved.kept_game(place)

  // What's kept is read only here, so another tab's moves never change the game on screen.
  pub var game = @kept.reopen(start)

  // It was reopened partway through, and no move has been made since.
  pub var is_as_left = @game.trail.mark > 0

  var wants_hint = false

  pub live hint = if @wants_hint { hint_for(@game.trail) } else { none }
  pub live shown = show(@game.trail.kitchen())

  pub fn obey(command: Command) {
    match command {
      :turn(turn) => make_turn(turn)
      :undo => undo()
      :redo => if @game.trail.next_turn() is some(turn) { make_turn(turn, move: :redo) }
      :restart => restart()
      :hint => @wants_hint = true
    }
  }

  pub fn release(grip: Release) {
    match grip.turn {
      some(turn) => make_turn(turn, twist: grip.degrees)
      none => @shown.swing_back(grip.degrees)
    }
  }

  pub fn go_to(mark: Int) {
    if not @game.go_to(mark) { return }
    finish(:jump)
    @shown.cut()
  }

  pub fn go_back(turns: Int) { go_to(@game.trail.mark - turns) }

  fn make_turn(turn: Turn, move: Move = :turn, twist: F64 = 0.0) {
    before = copy @game.trail.kitchen()
    if not @game.turn(turn) { return }
    finish(move)
    @wants_hint = false
    @shown.turn(before, turn, twist)
  }

  fn undo() {
    last_turn = @game.trail.made().last()
    if not @game.undo() { return }
    finish(:undo)

    // With no turn to take back, it was a restart that was undone.
    if last_turn is some(turn) { @shown.rewind(@game.trail.kitchen(), turn) } else { @shown.cut() }
  }

  fn restart() {
    // With nothing to restart it isn't a move, and mustn't wipe out what another tab has kept.
    if @game.restart() { finish(:restart) }
    @wants_hint = false
    @shown.cut()
  }

  fn finish(move: Move) {
    @is_as_left = false
    @kept.keep(move, @game.trail)
    on.move()
  }
}
