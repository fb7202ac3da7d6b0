// What the workshop holds, and how its Undo works.
import format { Flat }
import json { Json }
import extra/undo
import ./draft { Draft }
import ./kitchen { Kitchen }

// While the draft is a game's kitchen that has only been opened, `set_aside` is the player's own.
// They're saved as one value, so a browser can't take one and refuse the other. With nothing set
// aside, it's saved just as a Draft is.
pub type Workbench { draft: Flat<Draft>, pub readonly set_aside: Draft? = none }
pub Workbench is Json

// The earlier drafts that Undo leads back through. Each tab has its own, and they aren't saved.
pub type Steps = undo.History<Draft>

pub fn Workbench.new(take own: Draft) -> Workbench {
  claim result.shown() == own and result.set_aside is none

  Workbench { draft: Flat(own) }
}

pub fn Workbench.shown(self) -> read Draft { @draft.value }

fn Workbench.own(self) -> Draft {
  claim if @set_aside is some(own) { result == own } else { result == @shown() }

  @set_aside else @shown()
}

// It sets a kitchen aside even if that's the very one, or Undo would take back an earlier change.
pub fn Workbench.opened(self, kitchen: Kitchen) -> Workbench {
  claim result.shown() == draft.from_kitchen(kitchen)
  claim if @set_aside is none { result.set_aside == @shown() }

  // However many are opened, none takes the place of the player's own.
  claim @set_aside is none or result.set_aside == @set_aside

  Workbench { draft: Flat(draft.from_kitchen(kitchen)), set_aside: @own() }
}

// A change makes an opened kitchen the player's own, and the one before it an ordinary step.
pub fn Workbench.changed_to(self, changed: Draft, edit steps: Steps) -> Workbench {
  claim result.shown() == changed
  claim result.set_aside == if changed == @shown() { @set_aside } else { none }

  if changed == @shown() { return self }
  if @set_aside is some(own) { steps.record(own) }
  steps.record(@shown())
  Workbench(changed)
}

pub fn Workbench.can_undo(self, steps: Steps) -> Bool { @set_aside is not none or steps.can_undo() }

// A kitchen that's set aside comes back before any step. Returns none if there's nothing to undo.
pub fn Workbench.undone(self, edit steps: Steps) -> Workbench? {
  claim if @set_aside is some(own) { result == Workbench(own) }

  if @set_aside is some(own) { return Workbench(own) }
  var earlier = copy @shown()
  if steps.undo(edit earlier) { Workbench(earlier) } else { none }
}
