// The screen for playing one kitchen.
import router
import widgets/shortcuts
import ../building
import ../rules/kept { Place }
import ../rules/kitchen { Kitchen }
import ../saved
import ../scene/words
import ./buttons { Buttons, Guidance }
import ./frame { Frame }
import ./keys { commands }
import ./lookout { lookout }
import ./panels { Buttered, Scoreboard, Won }
import ./session { session }
import ./trail { Marks }
import ./turntable { Turntable }

// `heading` introduces the kitchen, and `onward` is what to do after winning it. `on.win` is
// given the number of turns.
pub view Play(
  place: Place,
  start: Kitchen,
  par: Int?,
  heading: view(),
  onward: view(),
  on.win: Int,
) {
  var listener = shortcuts.Listener()

  live current = session(place, start, on.move: report_any_win())
  live dead_ends = lookout(@current.game.trail)
  live kitchen = @current.game.trail.kitchen()
  live mark = @current.game.trail.mark
  live is_over = @current.shown.verdict != :playing
  live narration = words.describe(@kitchen.grid, @kitchen.floor)

  // A win counts however it's reached, and before it has been seen.
  fn report_any_win() {
    if @kitchen.verdict() == :won { on.win(@mark) }
  }

  fn open_in_workshop() {
    building.open(@kitchen)
    router.push("/workshop")
  }

  // A key that's held down would spin the kitchen faster than anyone could follow.
  fn press(event: KeyEvent) {
    command = @listener.press(event, commands) else return
    if not event.repeat { @current.obey(command) }
  }

  <Frame on.keydown={press(event)}>
    <main class="bench playing">
      <header class="heading">heading()</header>
      <div class="stage" class.as-left={@current.is_as_left}>
        <Turntable
          scene={@current.shown.picture}
          is_locked={@is_over}
          on.release={@current.release(value)}
        />
        match @current.shown.verdict {
          :won => <Won turns={@mark} par={par} on.restart={@current.obey(:restart)}>onward()</Won>
          :buttered => <Buttered
            turns_back={@dead_ends.turns_back}
            on.undo={@current.obey(:undo)}
            on.go_back={@current.go_back(value)}
          />
          :playing => {}
        }
      </div>
      <div class="controls">
        <Scoreboard grid={@current.shown.picture.grid} turns={@mark} par={par}/>
        <Marks
          turns={@current.game.trail.turns}
          present={@mark}
          first_crossed={@dead_ends.first_crossed}
          on.choose={@current.go_to(value)}
        />
        <Buttons
          game={@current.game}
          is_over={@is_over}
          hint={@current.hint}
          on.command={@current.obey(value)}
        />
        <Guidance
          hint={@current.hint}
          turns_back={if @current.shown.may_warn { @dead_ends.turns_back } else { none }}
          on.go_back={@current.go_back(value)}
        />
        <div class="extras">
          <label>
            <input
              type="checkbox"
              role="switch"
              checked={saved.warns}
              on.change={saved.set_warnings(checked)}
            />
            "Warn me of dead ends"
          </label>
          <button on.click={open_in_workshop()}>"Open in workshop"</button>
        </div>
      </div>
      <p class="sr-only" aria-live="polite">{@narration}</p>
    </main>
  </Frame>
}
