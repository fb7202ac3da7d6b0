import ../art/picture { Picture, width_of }
import ../rules/grid { Grid }
import ../rules/spot { Spot }
import ../scene/scene { Scene }
import ../scene/words

// A kitchen with gravity switched off, and a button laid over each square.
pub view Blueprint(grid: Grid, on.choose: Spot) {
  live room_percent = 100.0 * F64(grid.size * 100) / F64(width_of(grid.size))

  <Picture scene={Scene { grid, floor: :south, degrees: 0.0, tilt: 0.0 }}/>
  <div class="squares" style.width="{@room_percent}%" style.--size={grid.size}>
    for spot in grid.spots() key spot {
      <button
        class="plain"
        aria-label="Row {spot.y + 1}, column {spot.x + 1}: {words.name_of(grid.at(spot))}"
        on.click={on.choose(spot)}
      ></button>
    }
  </div>
}
