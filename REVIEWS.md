# Reviews

## 2027-01-09, at f1cfdfd

**Tried,** in Chromium, on the site that `stet build` makes:

- 2,250 random steps in the 24 kitchens and 26 homemade ones, at 390 × 800: turns, Undo, Redo, Restart, marks, hints, reloads, and Open in workshop with Back. The drawing, trail, crosses, hints and workshop verdicts all agreed with a separately written game, and every control stayed in view.
- The kitchens and verdicts of the ticket's seven cases, malformed links, damaged storage, a trail of 1,000 turns, crowded 8 × 8 kitchens (a hint took at most 0.3 s) and a new release under an open tab. Nothing was wrong.
- Double clicks at 12 window sizes, slow and dropped connections, full and blocked storage, and two tabs. These found the bugs below.

Not tried: dragging, listening to the sound, a screen reader, Safari and Firefox.

### Bugs, worst first

In 1 and 3, first paint a kitchen of your own in the workshop. Then load the game with an empty HTTP cache, as on the first visit after a release.

**1. If the connection has dropped, Open in workshop destroys your own kitchen.**

- Input: load /kitchens/feet-first, and cut the network 0.3 s after the game appears. Four seconds later, press Open in workshop. The game stays on screen, with "This page did not load fully" and a button, "Reload (what you haven't saved will be lost)". Restore the network, and press that.
- Right: your kitchen is still there, or one Undo away. It had been saved, and the ticket says that one Undo must bring it back.
- Seen: the workshop holds Feet First, and Undo is disabled. Your kitchen is gone for good, though no Undo was ever offered. (If you wait for the network without pressing Reload, the workshop opens with its reminder.)

**2. After one refused save and a win in another tab, a tab silently saves no more scores.**

- Input: with storage full, win Feet First in tab A (right, left, right), and dismiss the notice. Make room. Win Soft Landing in tab B, and close it. In A, win Butter Side Down, Perpetual Motion and Two of a Kind, each at par. Reload. A page test shows it too, with `set_storage_full`.
- Right: those three wins are saved, since there's room, or else the page says that they weren't. README.md: "The browser keeps your best scores… If it refuses to save, the page says so."
- Seen: no notice at any of the three, and the list shows "12 of 72 stars", without B's. After the reload it shows 3, which are B's alone. Without B's win, A's next win saves everything.

**3. On a slow connection, a double click on Open in workshop takes two Undos.**

- Input: throttle to 1.6 Mbit/s with 150 ms of latency, load /kitchens/feet-first, and double-click the button within 1.2 s of the game appearing. Press Undo once.
- Right: your own kitchen. The ticket says "as one change", and "One Undo straight afterwards brings back my own workshop kitchen exactly."
- Seen: the workshop says "Undo brings your own kitchen back." Undo leaves Feet First there, and the reminder goes, so yours looks lost. A second Undo brings it back. It didn't happen at 10 Mbit/s, or 3 s after the game appeared.

**4. After one refused save, a tab's workshop writes over what another tab has saved.**

- Input: with storage full, put a counter at row 1, column 1 in tab A's workshop. Make room. In tab B's, put counters at row 1, columns 2 and 3. In A, put one at row 2, column 5.
- Right: B's counters are kept. README.md: "Every tab's workshop has the same kitchen."
- Seen: A never shows B's counters. Its tap removes them from both tabs, and B's Undo is disabled.

### For the owner to decide

README.md allows each of these, but a player could be hurt by it.

- **Your own kitchen is lost if the tab goes before you press Undo.** Open a friend's link in a new tab, press Open in workshop, and close the tab or reload. Your kitchen is gone, even from a workshop that's open in another tab, whose Undo is disabled. Should the replaced kitchen be saved?
- **The reminder can name the wrong kitchen.** Open a game in the workshop, go Back, turn, and open it again. It says "Undo brings your own kitchen back.", but Undo brings the first copy of the game, and the reminder goes. Yours takes a second Undo.
- **Trying a friend's kitchen from the workshop drops your game in it.** At /homemade/oooo-oooo-ocoX-oXoB, turn right, Open in workshop, Try it, and turn once. Go Back twice: the trail is empty, with no warning, since only one homemade game is kept.
- **A tangled kitchen that can't be won is still offered to play and share.** /homemade/ooXoXooo-oooutooX-oXoooooX-XXcooooo-ooooooXP-oooooXXo-uooXoooo-ouXcBuBo has no win, by a full search. The page says only that it's too tangled to tell.
- **A hand-typed link can start with a pair that no toast landed to make,** as /homemade/oooo-ohoo-Zooo-SoBP does. SPEC.md says that a pair forms only by a landing.

## 2027-01-09, at d149932

The program hasn't changed since the review above, so its findings stand. This one looked elsewhere, and found two small bugs. Neither loses anything.

**Tried,** in Chromium, on the site that `stet build` makes:

- Dragging by mouse, pen and finger: flicks, letting go outside, a second button or finger, a pinch, and a key or a win in mid-drag.
- Which tones really start for a turn, Undo, Redo, a mark, a reopened game, Sound off and less motion.
- All 24 kitchens, won by their hints for 72 stars, with the animation on and Undo and Redo mixed in. None of 10,000 frames lost or doubled a piece, or drew one outside the room.
- The keyboard and the focus: the trail, a held Enter, controls that vanish or are disabled, and a win that arrives under How to play.
- Back and Forward between kitchens, and Back from another site after a second tab had saved. Copy link, and 1,005 changes in the workshop, of which Undo took back the last 1,000 exactly.
- Double clicks on Try it and Got it, where another control comes up under the pointer. The second click changed nothing.
- Every kitchen on a 390 × 800 touch screen, where hints and warnings stayed in view. A look at smaller and sideways phones, dark and forced colors, and the accessibility tree.

Not tried: listening to the sound, a screen reader, Safari and Firefox.

### Bugs, worst first

**1. The trail can take two stops for Tab.**

- Input: in Feet First, turn right four times. Tab to the trail, press ↑ twice to pick mark 2, and press Tab.
- Right: the focus leaves the trail, for Turn left. README.md: "The trail is one stop for Tab."
- Seen: it goes to mark 4, still in the trail. A second Tab leaves.

**2. Letting go of the kitchen after the game has ended plays the ending again.**

- Input: in Feet First, turn right and left, and let the cat land. Turn right, and while the cat falls, take hold of the kitchen and drag it about 20 pixels sideways. Let go once "Spotless!" is showing.
- Right: the room swings back, and the panel stays. There was one win, and letting go made no move.
- Seen: the panel vanishes and comes back, with a second fanfare. After a left turn in Butter Side Down, "Butter on the floor!" and its splat come twice in the same way.

### For the owner to decide

README.md allows the first two, and is silent on the third.

- **One Undo too many can destroy the trail that you're working on.** In Feet First, turn left, Restart, and turn right and left. Press Undo three times. The third brings back the trail from before the restart, and neither Redo nor Undo returns the new one, which is lost however long it was. With no earlier restart, that press does nothing.
- **A slip on Restart or Clear is final once you leave.** Neither asks first. Make some turns, press Restart, go to the workshop and come Back: Undo brings nothing back. Press Clear in the workshop and reload: your kitchen is gone, and Undo is disabled.
- **Z doesn't undo on a Russian keyboard,** where that key sends "я". This was tried with a simulated key. Should the letter keys go by their place there?
