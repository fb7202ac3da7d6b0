# Cats, Toast and Gravity

This is a puzzle that you play in a web page. Cats always land on their feet, and toast always lands butter side down, so a cat wearing toast can't land at all: the pair hovers, and other things can stand on it. You turn a kitchen by quarter turns, and everything loose falls. You win by getting every cat into a basket and every slice onto a plate, without buttering the floor.

There are 24 kitchens to win. There's also a workshop, where you can build your own, find out whether it can be won, and send a link to a friend.

## Win your first kitchen

You need Stet, the language that the game is written in, and Node 22.15 or later. Run this at the top of the project:

    stet run

1. Open http://127.0.0.1:8080 and press Play. This kitchen is Feet First, which has one cat and one basket.
2. Press → to turn the kitchen to the right. The cat falls onto a counter.
3. Press ←, and the cat falls to the floor.
4. Press → again, and the cat drops into the basket.

The page says "Spotless! Done in 3 turns. Nobody could do it in fewer.", and gives you three stars.

You can also turn the kitchen with the buttons, or by dragging it round. On an English keyboard, Z undoes, Y redoes, R restarts, and H gives a hint. The trail above the buttons shows your turns, and crosses out those from which you can't win.

## What you can rely on

The game's rules are **proved**, for every kitchen, including any that you build:

- No cat or slice is ever lost, and nothing loose is left in the air. Pairs form and part only as the rules say.
- A hint to turn leads to a shortest win, and a par that the workshop gives is the fewest turns.
- A turn from which you can still win is never crossed out.
- Undo never throws away a turn of the trail, and a slower win never replaces a quicker one.
- The code in a workshop's link gives back the kitchen that was built.

The page is **only tested**. That means that a button calls the right rule, that the page draws and sounds the answer, and that the browser saves your games, scores and kitchen. Exactly where a piece lands, and the pars of the 24 kitchens, are only tested too, against a separate, slow version of the game.

`stet prove` checks the proofs, and `stet test` runs the tests, some of them in Chromium. [What's proved](#whats-proved) and [What's only tested](#whats-only-tested) have the details.

## Known faults and limits

- After ↑ picks an earlier mark, Tab stops once more in the trail.
- Letting go of a small drag after the game has ended plays the ending again.
- Z doesn't undo on a Russian keyboard.
- At 390 × 800, Try it and Copy link are half off the screen, and the notice of a refused save covers Open in workshop and the warnings' switch until it's dismissed.
- A browser has no lock on its storage, so if two tabs save the same thing within a few milliseconds, one of those saves may be lost.
- Stet's pages are experimental. The game has been tried only in Chromium, and never with a screen reader.

## The rules

### Falling

SPEC.md gives the first three rules. The game decides all the others.

- A pair forms only when toast lands directly on a cat, and holds its square through every turn until a falling utensil strikes it.
- No cat or slice ever disappears.
- After each move, every unpaired object rests on something.
- The floor is whichever outer wall is at the bottom, and only that one is checkered while the room is at rest. Toast that lies on it ends the game, until that turn is undone. Toast may lie on anything else, counters included.
- Toast needs no run-up. If a turn leaves it right on top of a cat it sticks, and if it leaves it against the new floor, that's buttered.
- A utensil has to drop at least a square to strike a pair, and one that's already touching only rests on it. At a strike, the utensil bounces back a square, the cat leaps into the gap, and the toast keeps the pair's square. Then all three fall, toast first.
- A basket takes any one cat for good, and a plate any one slice. Everything else rests on top of them, so toast can't stick to a cat that's in its basket.

### Playing

- Every kitchen is open from the start. Par is the fewest turns that win. Par earns three stars, up to four turns more earns two, and any other win earns one. Hints, warnings and moving along the trail cost nothing, and Undo has no limit.
- A drag turns the kitchen only when it's let go. One that's interrupted swings back.
- A hint goes at a turn, a Redo or a restart. It stays, and is worked out afresh, at an undo or another mark.
- The solver, which finds the hints and the dead ends, tries up to 4,000 positions. It takes two as the same when they differ only in which cat, slice or utensil is which. In play, each piece keeps its own look.

### The trail

- It has mark 0 for the start, and a mark for each turn. Turns is the present mark's number. At any mark the kitchen is exactly what the turns up to there give.
- Choosing a mark goes straight there. Moving along the trail, by Undo too, never changes its turns. Redo goes forward one, with that turn's fall and noises.
- Making the turn that's next on the trail keeps the rest, and the other turn drops it.
- Reaching a won or buttered mark shows that ending, and a win is scored, however it's reached.
- Restart begins an empty trail, and does nothing at mark 0. While the trail is still empty, Undo takes back the restart, which brings back the old trail whole, at the same mark. At mark 0 of a trail that has turns, Undo is disabled, and Z does nothing.
- Tab enters the trail at the present mark, and is meant to leave it at the next press (see the known faults). There ↑, ↓, Page Up, Page Down, Home and End pick a mark, and Enter or Space goes to it. ← and → still turn the kitchen.

### Dead ends

- A mark, behind or ahead, is crossed out if it's buttered, or if the solver is sure that the game can't be won from it. Where the solver gives up, nothing is crossed out or said. So a mark that can still be won is never crossed out, and no dead end in the 24 kitchens is missed.
- At a crossed-out mark, once its fall has been seen, the page warns "It can't be won from here.", and offers to go back to the latest mark that isn't crossed out. A hint there begins with the same words, so they're shown once. The cross itself doesn't wait for the fall.
- A buttered game shows its own panel instead, which offers to go back only if that's more than one turn.
- There are no warnings, crosses or Go back in a kitchen that's known to be unwinnable from its start, or with "Warn me of dead ends" off. It's on at first.

### Saving

- The browser keeps your best scores in the 24 kitchens, a game in progress for each of them, one homemade game, the switches for sound and warnings, and your workshop's kitchen. Every tab shares these. It doesn't keep hints, what a restart threw away, or scores for homemade kitchens.
- A kitchen reopens as it was left, even if that was buttered, with its whole trail, at the same mark and with no animation. A game that was left at a win, or restarted, reopens with an empty trail. So does one that can't be read or played out, which costs no score.
- For each kitchen, the last move in any tab decides which game is kept, but never changes one that's on another tab's screen. A move is a turn, an undo, a Redo, a restart or going to another mark, and it counts even if its animation is cut short. Opening a kitchen isn't a move, and nor is choosing the present mark, or a key that does nothing, such as R at mark 0. Only a turn, and not a Redo or any other move, takes the place of another homemade kitchen's game.
- If the browser refuses a save, the tab holds it until it's closed or reloaded. A notice says so at every refusal, even if the last was dismissed, and stays on every screen until it's dismissed or the tab has saved each thing that was refused.
- A refused save never stops a later one, and never costs what another tab has saved. A refused game, switch or workshop's kitchen gives way to another tab's later one. Scores are added together instead: once there's room, a tab's next win, even in a homemade kitchen, saves all of its best scores and keeps every other tab's. For each kitchen, the better score stands.

### The workshop

- Every game has Open in workshop, at any mark, even a crossed-out, buttered or won one. The workshop gets the kitchen at the present mark, at the same size and the same way up as on screen, with nothing beyond its walls. If a turn is still being shown, it's the kitchen that the turn leaves.
- Opening a kitchen there isn't a move, and changes no kept game or score. The browser's Back button reopens the game as any kept game reopens, so one that was won starts again.
- A hovering pair, a cat in its basket and a slice on its plate come along as they are, and a link writes them as `h`, `Z` and `S`. None of the six things that you can paint makes one of these, and painting over one replaces all of it. A link doesn't say which cat or utensil is which, so their looks may change in the workshop.
- So a homemade kitchen can start with a pair, even in a link that's typed by hand. The game takes SPEC.md's rule on forming pairs to be about play: opening a kitchen forms no pair and parts none.
- Undo goes back through up to 1,000 of a tab's changes. They outlast a visit to another screen, but not a reload or a change from another tab.
- Open in workshop sets your own kitchen aside, even if it's the very one that's opened, and however many more you open. One Undo brings it back exactly, in any tab, even after a reload or a closed tab, and the workshop reminds you of that. Both kitchens are saved together or not at all, so after a refusal, a reload leaves the workshop as it was last saved. This lasts until the next change or Undo in any tab. A change makes the opened kitchen yours, and the one that was set aside becomes an ordinary step of Undo in the tab that made the change.

### Sound

- With Sound off, no noise is started. One that has already begun fades out within a second. Undo, going to a mark and reopening a game are always silent.
- Someone who asks for less motion hears all of a turn's noises as it's made, each kind once.
- Sound is started within the key press, click or release that makes or redoes a turn, since a browser may refuse it later.

## What's proved

These hold for every kitchen, including any that someone builds, as long as memory doesn't run out. They're about the game's rules, and not the page.

A kitchen is *too tangled* if play can lead to more than 4,000 different unfinished positions. The claims are in site/src/rules, unless a line says otherwise.

**A turn**

- It never loses or duplicates a cat, a slice or a utensil, and it always ends, without a panic. A turn to the right makes the wall on the right the floor, and one to the left the wall on the left.
- Counters, baskets and plates stay put. A cat in its basket and a slice on its plate stay there, however many turns follow.
- Every piece keeps to its column as it falls. None gets past a counter, a basket or a plate, or past a pair that has no utensil above it.
- A fall is made of steps. Each moves one piece one square down, except the step in which a utensil parts a pair.
- Between moves nothing loose is in the air, or lying on something that it should have stuck to or dropped into.
- A step forms a pair exactly when toast comes down on a cat from the next square. It parts one exactly when a utensil drops on it through an empty square. No pair appears, moves or vanishes in a turn without such a step, and one with no utensil above it keeps its square.

**A game**

- A kitchen is called buttered exactly when toast lies on the floor, and won exactly when no cat or slice is loose or paired. A finished game takes no more turns, and an unfinished one takes any.
- The scoreboard's counts are of the cats and slices that are there, and of those that are home. No turn changes a total, and both counts are full exactly when the kitchen is won.
- A game's starting kitchen never changes, and its kitchen at any mark is the one that the trail's turns up to there lead to, however the mark was reached.
- Going to a mark, or undoing a turn, never changes the trail's turns. Nor does making the turn that's next on it, which is what Redo does. The other turn takes the place of all those ahead.
- Undo never throws away a turn of the trail on screen. It goes back exactly one mark, however long the game, and at mark 0 of a trail that has turns it does nothing. Restart begins an empty trail, and Undo straight after it puts the whole game back as it was. At mark 0, Restart does nothing.
- The text that a game is saved as gives back the same trail, the same present mark and the same kitchen at every mark. The trail is empty instead if the game was left at a win, if its turns go on after the game is over, or if they're another kitchen's.
- Only a turn replaces another kitchen's kept game, and none of the 24 shares its place in storage with any other kitchen.
- Recording a win never worsens that level's best score, changes another's, or costs a star. Adding two sets of scores together gives each level the better of the two.

**Dead ends**

- There's no cross and no warning at a mark from which the game can still be won, even if the trail changed during the search for dead ends.
- Whenever the present mark is crossed out, and only then, there's a warning to give. Its "Go back" leads to the latest mark that isn't crossed out.
- In a kitchen that can be won, the search crosses out every mark from which it no longer can, unless that mark or a later one is too tangled.
- In a kitchen that never could be won, it crosses out none, unless some mark is too tangled.

**The solver, hints and the workshop**

- A route that the solver gives wins without buttering the floor on the way, and no route is shorter. When it says that there's none, there's none of any length. It always ends, and gives up only on a kitchen that's too tangled.
- Which cat, slice or utensil is which makes no difference to where a turn leaves things, or to whether the game is won or buttered. So positions that differ only in that count as one.
- A hint to turn counts the fewest turns that win, and its turn leaves one fewer. "Undo 3 turns" leads to the latest position that can still be won. "Undo at least 3 turns" leads to one that's too tangled, and may be lost too, but every position since is surely lost. A hint that the kitchen can't be won at all is true.
- When the workshop gives a par, or says that a kitchen can't be won, is over before it starts, or has too few baskets or plates, that's true. It lets you try every unfinished kitchen that can be won, and none that's already over.
- The code in a workshop's link can always be read back, and gives a room of the same size with the same thing in every square. No two of its pieces are taken for the same one. Painting a square changes no other.
- The workshop's copy of a game's kitchen is the same size and the same way up, with the same thing in every square and nothing beyond its walls. That includes pairs, full baskets and full plates.
- That copy's link gives the same kitchen: nothing drops, sticks or is parted before the first turn. If the game was won or buttered, so is the copy, and it can't be tried.
- Opening a kitchen sets the player's own aside exactly, even what's beyond its walls, and opening more never replaces it. Until the opened one is changed, the rule for Undo gives it back. That it's saved, and Undo's other steps, are only tested.

**The picture**

- The stages of a fall that the animation is made from never lose a piece, and end with the kitchen that the turn leaves.
- The list of things to draw has everything in the room, and nothing else. That claim is in scene/scene.stet. Where each is drawn, and how it moves, are only tested.

**Saving and sound**

- The compiler checks that no screen saves anything except by one function, in keeper.stet. That claim is in app.stet. That this function reports each refusal is only tested.
- The compiler checks that old scores, games and kitchens still fit their types, and that no key in storage_keys.stet is renamed. The games' keys are only tested.
- No noise is sent to the speaker while Sound is off, and each one that's asked for is sent once while it's on. That claim is in sound.stet, and the compiler checks that no screen has another way to the speaker.

## What's only tested

- Exactly where in its column each piece lands. Generated kitchens are compared with a separate, slow version of the game, in model.tests, which really turns the room and drops one piece at a time. So are all 16,777,216 columns of eight squares, in a room that's the right way up.
- Each level's par, which is written by hand and is behind "Nobody could do it in fewer". All 24 are compared with the solver, and with the slow version's own search, which has no limit on turns. No level has enough positions for the solver to give up, though a homemade kitchen can.
- That no dead end in the 24 kitchens is missed. Both turns from every position in them are compared with the slow version's search.
- That a kitchen from a game plays on just as the game would have. Generated ones are compared with the slow version, and each level's par is checked at every mark of its best route.
- That every kitchen with too few baskets or plates is refused for it, how many stars a win earns, and that no level's id changes.
- Everything on the page: the drawing, the animation, the controls, the wording, when dead ends are searched for and warned of, which kitchen Open in workshop takes, the workshop's Undo, and getting a code into an address and out again.
- That the browser saves as the rules say. Two tabs build, play and win at random while storage fills and empties, and are compared with plain models.
- Which noises are made, and when. Those tests listen at a stand-in for the speaker. Others check that Chromium accepts the real tones, but nobody has listened to them.

These were checked only by hand, in Chromium:

- A reopened game has no entrance, and the speaker starts within a key press.
- Ten turns a second on a trail of 1,000 cost about as much as on an empty one, even in a tangled kitchen, and every mark is in the accessibility tree.
- Dead ends are still found if the worker can't be loaded.
- Your own kitchen is one Undo away after a double click on Open in workshop while the workshop is loading, or after the reload that a dropped connection offers.

Three things are checked at run time: that a draft from the browser's storage has a legal size and all its tiles, that a kept game can be played out, and that a square that's painted is in the room.

## The code

`stet run --watch` rebuilds the page as you edit it. `stet release` writes the site to site/dist. Serve that at the top of a site, from a host that answers unknown paths with index.html, since each kitchen has its own address.

| In site/src | What's there |
|-|-|
| rules/ | The game, with no vars or views. step.stet moves one piece one step, and gravity.stet repeats that. The files that end in _proof.stet are only for proofs. |
| scene/ | Turns a move into a film, with a scene for each moment. A move is made at once, and its film only follows. |
| art/ | The SVG drawings. |
| screens/ | The pages and their controls. play.stet lays out a game, session.stet makes its moves, and show.stet shows and sounds them. lookout.stet searches for dead ends in a worker, so a cross comes a moment after its turn. |
| saved.stet, building.stet | What the browser keeps: scores, games and switches in the first, and the workshop's kitchen in the second. |
| keeper.stet, storage_keys.stet | How each of those is saved, what a tab holds when the browser refuses, and the keys that mustn't change. |
| saving/ | The tests of saving, by rule. Every page test gets its helpers from screens/helpers.tests. |
| sound.stet | The noises. |

It uses Stet's look, icons, dialog, shortcuts, list_keys and toasts, with extra/undo in the workshop and extra/gestures. These parts were left out:

- A game keeps its own trail, since extra/undo's steps are private and no claim could say what an undo brings back.
- Gestures has no turning, so turntable.stet works out the angle from its motions.
- There are no tooltips, since the game's buttons all have words, and no tabs, since the four meals fit on one page.
- The trail isn't a row of tabs, which would take ← and → from the kitchen, or a long list with `row_height`, which only runs downward.
- The workshop's reminder isn't a toast, which on a phone would cover the verdict, and would stay after it had stopped being true.
- The notice of a refused save is drawn by hand. A slot's own doesn't come back once it's dismissed, and toasts would pile up and stay after a save had worked.
