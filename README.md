# Cats, Toast and Gravity

A puzzle in a web page. Cats always land on their feet, and toast always lands butter side down, so a cat wearing toast can't land at all. Turn the kitchen until every cat is in a basket and every slice is on a plate, without buttering the floor.

Turn it with the buttons, with ← and →, or by dragging it round. Z undoes, R restarts, and H gives a hint. There are 24 kitchens, and a workshop where you can build your own, see whether it can be won, and copy a link to it.

    stet run --watch    # serves it at http://127.0.0.1:8080
    stet prove          # proves the claims
    stet test           # runs the tests, some of them in Chromium
    stet release        # writes the site to site/dist

It's written in Stet, whose pages are experimental, and has been tried only in Chromium. It needs Node 22.15 or later to build. Serve it at the top of a site, from a host that answers unknown paths with index.html, since each kitchen has its own address.

## The rules

SPEC.md gives these:

- A pair forms only when toast lands directly on a cat, and holds its square through every turn until a falling utensil strikes it.
- No cat or slice ever disappears.
- After each move, every unpaired object rests on something.

Where it's silent, the game decides:

- The floor is whichever outer wall is at the bottom. Toast that lies on it ends the game, until that turn is undone. Toast may lie on anything else, counters included.
- Toast needs no run-up. If a turn leaves it right on top of a cat it sticks, and if it leaves it against the new floor, that's buttered.
- A utensil does need one: it has to drop at least a square. One that's already touching a pair only rests on it.
- When a pair is struck, the utensil bounces back a square, the cat leaps into the gap, and the toast keeps the pair's square. Then all three fall, toast first.
- A basket takes any one cat for good, and a plate any one slice. Everything else rests on top of them, so toast can't stick to a cat that's in its basket.
- Par is the fewest turns that win. Par earns three stars, up to four turns more earns two, and any other win earns one. Hints and undos cost nothing, and every kitchen is open from the start.
- The browser keeps your best scores, the sound switch and your workshop's kitchen. It doesn't keep a game in progress, or scores for homemade kitchens.

## What's proved

These hold for every kitchen, including any that someone builds. The claims are in site/src/rules.

- A turn never loses or duplicates a cat, a slice or a utensil.
- Every fall ends. Between moves nothing loose is in the air, or lying on something that it should have stuck to or dropped into.
- In each step of a fall, a pair forms exactly when its toast comes down on its cat from the next square, and parts exactly when a utensil drops on it through an empty square. Over a whole turn, no pair appears, moves or vanishes without such a step at its square.
- A kitchen is called buttered exactly when toast lies on the floor, and won exactly when no cat or slice is loose or paired. A finished game takes no more turns, and an unfinished one takes any.
- Whatever has been undone or restarted, the game's kitchen is the one that its counted turns lead to.
- A route that the solver gives does win.
- Recording a win never worsens that level's best score, or changes another's.

## What's only tested

- That each piece lands in the right square, and that counters, baskets and plates stay put. Generated kitchens are compared with a slow model that drops one piece at a time. Which wall a turn makes the floor is tested by example.
- That the solver's route is the shortest, and that it's right when it says there's none. On small kitchens it's compared with trying every sequence of up to six turns. It gives up after 4,000 positions and says so, which a homemade kitchen can reach but no level can.
- That each level can be won in its par, and that following the hints wins.
- Everything on the page: the drawing, the animation, the controls, saving, links and the workshop. The tests check which noises a fall asks for, and that the browser accepts them, but nobody has listened to them.

## The code

| In site/src | What's there |
|-|-|
| rules/ | The game, with no vars or views. step.stet moves one piece one step, and gravity.stet repeats that. |
| scene/ | Turns a move into a film, with a scene for each moment. A move is made at once, and its film only follows. |
| art/ | The SVG drawings. |
| screens/ | The pages and their controls. |

It uses Stet's look, icons, dialog, shortcuts and toasts, with extra/undo and extra/gestures. Gestures has no turning, so turntable.stet works out the angle from its motions. Tooltips are left out, since the buttons that play the game all have words, and so are tabs, since the four meals fit on one page.
