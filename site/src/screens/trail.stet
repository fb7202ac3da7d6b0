// A game's turns, as a row of marks to choose from.
import icons { Icon }
import widgets/list_keys
import ../rules/spot { Turn }

// In pixels. With every mark as wide as the next, the row can be scrolled without measuring it.
const mark_width = 40

// How many earlier marks are left in view when the row follows the game.
const marks_behind = 4

// The browser skips a stretch that's out of view, so a long trail is as quick as a short one.
const stretch_size = 50

// Where a mark is, as seen from the present one.
type Standing = behind | present | ahead

pub view Marks(turns: [Turn], present: Int, first_crossed: Int?, on.choose: Int) {
  var chosen: Int? = none

  // A mark that was chosen here is in view already, and mustn't slide out from under the pointer.
  task follow {
    restart on present

    if @chosen == present { Window.scroll_into_view("mark-{present}") } else { show_present() }
    @chosen = none
    loop {
      await Window.wait_for(["resize"])
      show_present()
    }
  }

  // Only the row is scrolled, since in a small window the page would take the kitchen out of view.
  fn show_present() {
    Window.scroll("trail", (present - marks_behind) * mark_width, 0)
  }

  fn choose(number: Int) {
    if number != present { @chosen = number }
    on.choose(number)
  }

  // Left and right are left to turn the kitchen, so it's up and down that move along the row.
  fn move_focus(from: Int, event: KeyEvent) {
    move = list_keys.move_for(event.key, :column) else return
    event.prevent_default()
    if list_keys.item_after(move, from, turns.size + 1, :stop, _ => true) is some(number) {
      Window.focus("mark-{number}")
    }
  }

  <div
    id="trail"
    class="trail"
    class.long={turns.size >= stretch_size}
    role="group"
    aria-label="Trail of turns"
    style.--mark-width="{mark_width}px"
  >
    for first in 0..=turns.size by stretch_size {
      end = min(first + stretch_size, turns.size + 1)
      <div class="stretch" style.width="{(end - first) * mark_width}px">
        for number in first..end {
          <Mark
            number={number}
            turn={turns.get(number - 1)}
            standing={
              if number < present { :behind } else if number == present { :present } else { :ahead }
            }
            is_crossed={first_crossed is some(crossed) and number >= crossed}
            on.click={choose(number)}
            on.keydown={move_focus(number, event)}
          />
        }
      </div>
    }
  </div>
}

// Mark 0 has no turn.
view Mark(number: Int, turn: Turn?, standing: Standing, is_crossed: Bool, ...button) {
  live remark = if is_crossed { ", crossed out" } else { "" }

  <button
    id="mark-{number}"
    class="plain {standing.name}"
    class.crossed={is_crossed}
    aria-label="Mark {number}, {turn?.name else "start"}{@remark}"
    aria-current={if standing == :present { "step" }}
    tabindex={if standing == :present { 0 } else { -1 }}
    ...
  >
    match turn {
      none => <Icon name={icons.flag}/>
      some(:left) => <Icon name={icons.arrow_left}/>
      some(:right) => <Icon name={icons.arrow_right}/>
    }
    "{number}"
  </button>
}
