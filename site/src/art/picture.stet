import ../scene/scene { Scene, Sprite }
import ../scene/words
import ./fittings { Room, Splat, wall_width }
import ./thing { Thing }

pub view Picture(scene: Scene) {
  live side = scene.grid.size * 100 + 2 * wall_width + 8

  <svg
    class="art"
    viewBox="{-@side / 2} {-@side / 2} {@side} {@side}"
    role="img"
    aria-label={words.describe(scene.grid, scene.floor)}
  >
    <g class="room" transform="rotate({scene.degrees.to_fixed(1)})">
      <Room size={scene.grid.size}/>
      for sprite in scene.sprites() { <Placed sprite={sprite} tilt={-scene.degrees}/> }
    </g>
  </svg>
}

view Placed(sprite: Sprite, tilt: F64) {
  <g
    data-thing={words.name_of(sprite.square)}
    transform="translate({(sprite.x * 100.0).to_fixed(1)} {(sprite.y * 100.0).to_fixed(1)})"
  >
    if sprite.is_splattered { <g transform="rotate({tilt.to_fixed(1)})"><Splat/></g> }
    <Thing
      square={sprite.square}
      tilt={tilt}
      is_alarmed={sprite.is_splattered}
      style={sprite.spot.x + 2 * sprite.spot.y}
    />
  </g>
}
