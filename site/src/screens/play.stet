// Playing one kitchen.
import router
import widgets/shortcuts
import ../building
import ../rules/game { Move }
import ../rules/hint { hint_for }
import ../rules/kept { Place }
import ../rules/kitchen { Kitchen }
import ../rules/spot { Turn }
import ../saved
import ../scene/words
import ./buttons { Buttons, Notice }
import ./frame { Frame }
import ./keys { Command, commands }
import ./lookout { lookout }
import ./panels { Buttered, Scoreboard, Won }
import ./show { show }
import ./trail { Marks }
import ./turntable { Release, Turntable }

// `heading` introduces the kitchen, and `onward` is what to do after winning it. `on.win` is
// given the number of turns.
pub view Play(
  place: Place,
  start: Kitchen,
  par: Int?,
  heading: view(),
  onward: view(),
  on.win: Int,
) {
  live kept = saved.kept_game(place)

  // What's kept is read only here, so another tab's moves never change the game on screen.
  var game = @kept.reopen(start)
  var is_as_left = @game.trail.mark > 0
  var wants_hint = false
  var listener = shortcuts.Listener()

  live hint = if @wants_hint { hint_for(@game.trail) } else { none }
  live dead_ends = lookout(@game.trail)
  live shown = show(@game.trail.kitchen())
  live narration = words.describe(@game.trail.kitchen().grid, @game.trail.kitchen().floor)

  fn record(move: Move) {
    @is_as_left = false
    @kept.keep(move, @game.trail)
    if @game.trail.kitchen().verdict() == :won { on.win(@game.trail.mark) }
  }

  fn make_turn(turn: Turn, move: Move = :turn, twist: F64 = 0.0) {
    before = copy @game.trail.kitchen()
    if not @game.turn(turn) { return }
    record(move)
    @wants_hint = false
    @shown.turn(before, turn, twist)
  }

  fn release(grip: Release) {
    if grip.turn is some(turn) {
      make_turn(turn, twist: grip.degrees)
    } else {
      @shown.swing_back(grip.degrees)
    }
  }

  fn undo() {
    last_turn = @game.trail.made().last()
    if not @game.undo() { return }
    record(:undo)

    // With no turn to take back, it was a restart that was undone.
    if last_turn is some(turn) { @shown.rewind(@game.trail.kitchen(), turn) } else { @shown.cut() }
  }

  fn go_to(mark: Int) {
    if not @game.go_to(mark) { return }
    record(:jump)
    @shown.cut()
  }

  fn go_back(turns: Int) { go_to(@game.trail.mark - turns) }

  fn restart() {
    // With nothing to restart it isn't a move, and mustn't wipe out what another tab has kept.
    if @game.restart() { record(:restart) }
    @wants_hint = false
    @shown.cut()
  }

  fn open_in_workshop() {
    building.open(@game.trail.kitchen())
    router.push("/workshop")
  }

  fn obey(command: Command) {
    match command {
      :turn(turn) => make_turn(turn)
      :undo => undo()
      :redo => if @game.trail.next_turn() is some(turn) { make_turn(turn, move: :redo) }
      :restart => restart()
      :hint => @wants_hint = true
    }
  }

  // A key that's held down would spin the kitchen faster than anyone could follow.
  fn press(event: KeyEvent) {
    command = @listener.press(event, commands) else return
    if not event.repeat { obey(command) }
  }

  <Frame on.keydown={press(event)}>
    <main class="bench playing">
      <header class="heading">heading()</header>
      <div class="stage" class.as-left={@is_as_left}>
        <Turntable
          scene={@shown.picture}
          is_locked={@shown.verdict != :playing}
          on.release={release(value)}
        />
        match @shown.verdict {
          :won => <Won turns={@game.trail.mark} par={par} on.restart={restart()}>onward()</Won>
          :buttered => <Buttered
            way_back={@dead_ends.way_back}
            on.undo={undo()}
            on.go_back={go_back(value)}
          />
          :playing => {}
        }
      </div>
      <div class="controls">
        <Scoreboard grid={@shown.picture.grid} turns={@game.trail.mark} par={par}/>
        <Marks
          turns={@game.trail.turns}
          present={@game.trail.mark}
          first_crossed={@dead_ends.first_crossed}
          on.choose={go_to(value)}
        />
        <Buttons
          game={@game}
          is_over={@shown.verdict != :playing}
          hint={@hint}
          on.command={obey(value)}
        />
        <Notice
          hint={@hint}
          way_back={if @shown.may_warn { @dead_ends.way_back } else { none }}
          on.go_back={go_back(value)}
        />
        <div class="extras">
          <label>
            <input
              type="checkbox"
              role="switch"
              checked={saved.warns}
              on.change={saved.set_warnings(checked)}
            />
            "Warn me of dead ends"
          </label>
          <button on.click={open_in_workshop()}>"Open in workshop"</button>
        </div>
      </div>
      <p class="sr-only" aria-live="polite">{@narration}</p>
    </main>
  </Frame>
}
