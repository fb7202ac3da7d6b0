// The rules, each with a picture.
import icons { Icon }
import widgets/dialog
import widgets/shortcuts
import ../art/thing { Badge }
import ../rules/square { Square }
import ./keys

pub view Help(on.close) {
  <dialog.Dialog class="help" aria-label="How to play" on.close={on.close()}>
    <h2 tabindex="-1" autofocus>"How to play"</h2>
    <ul>
      <Rule square={:basket(0)} title="Get everyone home.">
        "Turn the kitchen with the buttons, or drag it round, and everything loose falls. Drop each "
        "cat into a basket, and each slice onto a plate. Anything else just rests on top of those."
      </Rule>
      <Rule square={:loose(:toast(0))} title="Don't butter the floor.">
        "The floor is whichever wall is at the bottom, and it's checkered. Toast may land on anything else."
      </Rule>
      <Rule square={:pair(0, 0)} title="Toast on a cat hovers.">
        "The pair keeps its square however you turn, and other things can stand on it."
      </Rule>
      <Rule square={:loose(:utensil(0))} title="A falling utensil parts them.">
        "It has to drop at least one square. The cat leaps up, and the toast falls first."
      </Rule>
      <li>
        <span class="footprints"><Icon name={icons.footprints}/></span>
        <p>
          <strong>"The trail keeps your turns."</strong>
          " Choose a mark to go straight there, or step with Undo and Redo. Later marks stay until "
          "you turn the other way. A mark is crossed out if you can't win from there, unless you "
          "switch the warnings off. With keys, Tab to the trail, pick with ↑ and ↓, and press Enter."
        </p>
      </li>
    </ul>
    <shortcuts.Sheet class="keys" commands={keys.commands}/>
    <div class="closing"><button class="primary" on.click={on.close()}>"Got it"</button></div>
  </dialog.Dialog>
}

view Rule(square: Square, title: Str, children: view()) {
  <li>
    <Badge square={square}/>
    <p><strong>{title}</strong>" " children()</p>
  </li>
}
