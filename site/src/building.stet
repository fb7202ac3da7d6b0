// The workshop's kitchen, which the browser keeps, and this tab's steps of Undo. They're held here
// and not in the workshop's screen, so that they outlast a visit to another.
import ./keeper { keeper }
import ./rules/draft { Draft }
import ./rules/kitchen { Kitchen }
import ./rules/workbench { Steps, Workbench }
import ./storage_keys

var steps = Steps.new()

// After another tab's change, these steps would wipe it out.
live bench =
  keeper(storage_keys.workbench, Workbench(draft.example()), on.outside_change: @steps.clear())

pub live shown = @bench.value.shown()
pub live is_fresh_from_game = @bench.value.set_aside is not none
pub live can_undo = @bench.value.can_undo(@steps)

pub fn change(make_change: fn(edit Draft)) {
  @bench.change(latest => {
    var changed = copy latest.shown()
    make_change(edit changed)
    latest.changed_to(changed, edit @steps)
  })
}

pub fn open(kitchen: Kitchen) { @bench.change(latest => latest.opened(kitchen)) }

pub fn undo() { @bench.change(latest => latest.undone(edit @steps)) }
