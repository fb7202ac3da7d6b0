// What the workshop holds.
import format { Flat }
import json { Json }
import ./draft { Draft }
import ./kitchen { Kitchen }

// While the draft is a game's kitchen that has only been opened, `set_aside` is the player's own.
// They're saved as one value, so a browser can't take one and refuse the other. With nothing set
// aside, it's saved just as a Draft is.
pub type Workbench { draft: Flat<Draft>, pub readonly set_aside: Draft? = none }
pub Workbench is Json

pub fn Workbench.new(take own: Draft) -> Workbench {
  claim result.shown() == own and result.set_aside is none

  Workbench { draft: Flat(own) }
}

pub fn Workbench.shown(self) -> read Draft { @draft.value }

pub fn Workbench.own(self) -> Draft {
  claim if @set_aside is some(own) { result == own } else { result == @shown() }

  @set_aside else @shown()
}

// It sets a kitchen aside even if that's the very one, or Undo would take back an earlier change.
pub fn Workbench.opened(self, kitchen: Kitchen) -> Workbench {
  claim result.shown() == draft.from_kitchen(kitchen)
  claim if @set_aside is none { result.set_aside == @shown() }

  // However many are opened, none takes the place of the player's own.
  claim @set_aside is none or result.set_aside == @set_aside

  Workbench { draft: Flat(draft.from_kitchen(kitchen)), set_aside: @own() }
}
