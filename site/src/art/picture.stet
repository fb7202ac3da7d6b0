import math { pi }
import ../scene/scene { Scene, Sprite }
import ../scene/words
import ./fittings { Room, Splat, wall_width }
import ./flash { Flash }
import ./thing { Thing }

// The room, its walls, and a little more for their outline.
pub fn width_of(size: Int) -> Int { size * 100 + 2 * wall_width + 8 }

pub view Picture(scene: Scene) {
  live side = width_of(scene.grid.size)

  <svg
    class="art"
    viewBox="{-@side / 2} {-@side / 2} {@side} {@side}"
    role="img"
    aria-label={words.describe(scene.grid, scene.floor)}
  >
    <g transform="scale({zoom(scene.degrees).to_fixed(3)})">
      <g class="room" transform="rotate({scene.degrees.to_fixed(1)})">
        <Room size={scene.grid.size} degrees={scene.degrees}/>
        for sprite in scene.sprites() { <Placed sprite={sprite} tilt={scene.tilt}/> }
        for i, event in scene.flashes key i {
          <g transform={translation(scene.sprite_at(event.to))}>
            <Flash what={event.what} age={scene.flash_age}/>
          </g>
        }
      </g>
    </g>
  </svg>
}

view Placed(sprite: Sprite, tilt: F64) {
  <g data-thing={words.name_of(sprite.square)} transform={translation(sprite)}>
    if sprite.is_splattered { <g transform="rotate({tilt.to_fixed(1)})"><Splat/></g> }
    <Thing
      square={sprite.square}
      tilt={tilt}
      is_alarmed={sprite.is_moving or sprite.is_splattered}
      style={sprite.spot.x + 2 * sprite.spot.y}
    />
  </g>
}

fn translation(sprite: Sprite) -> Text {
  "translate({(sprite.x * 100.0).to_fixed(1)} {(sprite.y * 100.0).to_fixed(1)})"
}

// A square is wider on its corner, so the room backs away as it turns.
fn zoom(degrees: F64) -> F64 {
  radians = degrees * pi / 180.0
  1.0 / (radians.sin().abs() + radians.cos().abs())
}
