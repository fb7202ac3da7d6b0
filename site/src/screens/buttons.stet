import icons { Icon }
import widgets/shortcuts
import ../rules/game { Game }
import ../rules/hint { Hint, dead_end_warning }
import ./keys { Command }
import ./panels { GoBack }

// The buttons that play the game. The one that a hint advises is marked.
pub view Buttons(game: Game, is_over: Bool, hint: Hint?, on.command: Command) {
  <div class="turns">
    <button
      class.advised={hint is some(:turn(:left, _))}
      disabled={is_over}
      on.click={on.command(:turn(:left))}
    >
      <Icon name={icons.rotate_ccw}/>"Turn left"
    </button>
    <button
      class.advised={hint is some(:turn(:right, _))}
      disabled={is_over}
      on.click={on.command(:turn(:right))}
    >
      "Turn right"<Icon name={icons.rotate_cw}/>
    </button>
  </div>
  <div class="tools">
    <button
      class.advised={hint is some(:undo(_) | :undo_at_least(_))}
      disabled={not game.can_undo()}
      on.click={on.command(:undo)}
    >
      <Icon name={icons.undo_2}/>"Undo"
    </button>
    <button disabled={game.trail.next_turn() is none} on.click={on.command(:redo)}>
      <Icon name={icons.redo_2}/>"Redo"
    </button>
    <button disabled={game.trail.mark == 0} on.click={on.command(:restart)}>
      <Icon name={icons.skip_back}/>"Restart"
    </button>
    <button disabled={is_over} on.click={on.command(:hint)}>
      <Icon name={icons.lightbulb}/>"Hint"
    </button>
  </div>
}

// What's said under the buttons: a warning, a hint or the keys. `turns_back` is given if the player
// is to be warned of a dead end.
pub view Guidance(hint: Hint?, turns_back: Int?, on.go_back: Int) {
  <div class="aside" role="status">
    if turns_back is some(turns) {
      <div class="dead-end">
        // A hint here begins with the warning's own words.
        if hint is some(given) {
          <p class="advice">{given.advice()}</p>
        } else {
          <p>{dead_end_warning}</p>
        }
        <GoBack turns={turns} on.click={on.go_back(turns)}/>
      </div>
    } else if hint is some(given) {
      <p class="advice">{given.advice()}</p>
    } else {
      <p class="keys" aria-hidden="true">
        "Or press " <shortcuts.KeyCaps keys="left"/>" "<shortcuts.KeyCaps keys="right"/>
        ", or drag the kitchen round."
      </p>
      <p class="trail-keys" aria-hidden="true">
        "Pick a mark with " <shortcuts.KeyCaps keys="up"/>" "<shortcuts.KeyCaps keys="down"/>
        ", and press Enter."
      </p>
    }
  </div>
}
