// Building a kitchen of your own.
import browser
import icons { Icon }
import router
import widgets/toasts
import ../art/thing { Badge }
import ../building
import ../rules/appraisal { Appraisal, appraise, remark }
import ../rules/draft { Draft }
import ../rules/plan { Tile }
import ../rules/spot { Spot, largest_size }
import ./blueprint { Blueprint }
import ./frame { Frame }

pub view Workshop() at "/workshop" {
  var brush = Tile.counter

  // Another tab may have made the room smaller since this one was drawn.
  fn paint(spot: Spot) {
    building.change(it => if spot.is_inside(it.size) { it.paint(spot, @brush) })
  }

  <title>"The workshop · Cats, Toast and Gravity"</title>
  <Frame>
    <main class="bench">
      <header class="heading">
        if building.is_fresh_from_game {
          <p class="eyebrow reminder" role="alert">"Undo brings your own kitchen back."</p>
        } else {
          <p class="eyebrow">"The workshop"</p>
        }
        <h1>"Build a Kitchen"</h1>
        <p class="tip">
          "Pick a thing, and tap a square to add it or take it away. Whatever is in the air drops before the first turn."
        </p>
      </header>
      <div class="stage">
        <Blueprint grid={building.shown.grid()} on.choose={paint(value)}/>
      </div>
      <div class="controls">
        <Palette brush={edit @brush}/>
        <div class="tools">
          <select
            aria-label="Size"
            value={building.shown.size}
            on.change={building.change(it => it.size = value)}
          >
            for size in 3..=largest_size { <option value={size}>"{size} × {size}"</option> }
          </select>
          <button disabled={not building.can_undo} on.click={building.undo()}>
            <Icon name={icons.undo_2}/>"Undo"
          </button>
          <button on.click={building.change(it => it = Draft(it.size))}>
            <Icon name={icons.eraser}/>"Clear"
          </button>
        </div>
        <Inspection built={building.shown}/>
      </div>
    </main>
    <toasts.ToastList/>
  </Frame>
}

view Palette(edit brush: Tile) {
  <div class="brushes" role="group" aria-label="What to add">
    for tile in Tile.all if tile.has_brush {
      <button class="plain" aria-pressed={@brush == tile} on.click={@brush = tile}>
        <Badge square={tile.square([])}/>{tile.label}
      </button>
    }
  </div>
}

view Inspection(built: Draft) {
  var appraisal: Appraisal? = none

  live path: Href = "/homemade/{built.code()}"

  // A crowded kitchen takes a moment to solve, so this waits until the tapping has stopped.
  task inspect {
    restart on built

    @appraisal = none
    await sleep(300ms)
    @appraisal = appraise(built.grid())
  }

  action copy_link() {
    skip if running

    if await Clipboard.write("{window.location.origin}{@path}") {
      toasts.show("The link is copied. Send it to a friend!", kind: :success)
    } else {
      toasts.show(
        "This browser wouldn't copy it. Press Try it, and copy that address.",
        kind: :error,
      )
    }
  }

  is_ready = @appraisal?.is_playable else false

  <p class="remark" class.good={@appraisal is some(:winnable(_))} role="status">
    if @appraisal is some(found) { {remark(found)} } else { "Trying every turn…" }
  </p>
  <div class="tools">
    <button class="primary" disabled={not is_ready} on.click={router.push(@path)}>
      <Icon name={icons.play}/>"Try it"
    </button>
    <button disabled={not is_ready} on.click={copy_link()}>
      <Icon name={icons.link}/>"Copy link"
    </button>
  </div>
}
