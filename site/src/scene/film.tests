import ../rules/helpers { Sketch, grid_of }
import ./scene { Sprite }

fn sprite_at(film: Film, ms: F64, id: Str) -> Sprite {
  film.scene_at(ms).sprites().first_where(sprite => sprite.id == id) else panic("{id} isn't drawn")
}

test "the room swings, and then the cat falls faster and faster" {
  film = of_turn(Kitchen(grid_of("_____ _____ _____ _____ c____")), :right)
  expect film.scene_at(200.0).degrees == 45.0
  expect sprite_at(film, 399.0, "piece-cat-0").x == -2.0

  // It takes 190 ms to fall one square, and so twice that to fall four.
  expect (sprite_at(film, 400.0 + 190.0, "piece-cat-0").x + 1.0).abs() < 0.001
  expect (sprite_at(film, 400.0 + 285.0, "piece-cat-0").x - 0.25).abs() < 0.001
  expect (sprite_at(film, 400.0 + 380.0, "piece-cat-0").x - 2.0).abs() < 0.001
}

test "a film runs from one kitchen to the next, and an undo runs back" (
  sketch: Sketch,
  turn: Turn,
) {
  before = Kitchen(sketch.grid())
  after = before.turned(turn)
  forward = of_turn(before, turn)
  back = of_undo(before, turn)
  expect forward.scene_at(0.0).grid == before.grid and back.scene_at(back.ms()).grid == before.grid
  expect forward.scene_at(forward.ms()).grid == after.grid and back.scene_at(0.0).grid == after.grid
  expect (forward.scene_at(forward.ms()).degrees - degrees_of(after.floor)) % 360.0 == 0.0
}

test "no piece jumps, leaves the room or goes missing during a film" (sketch: Sketch, turn: Turn) {
  before = Kitchen(sketch.grid())
  film = of_turn(before.turned(turn), turn)
  edge = F64(before.grid.size - 1) / 2.0 + 0.001
  var last = film.scene_at(0.0).sprites(), ms = 380.0
  while ms < film.ms() {
    now = film.scene_at(ms)
    expect now.grid.cats().total == before.grid.cats().total
    expect now.grid.slices().total == before.grid.slices().total

    sprites = now.sprites()
    expect Set.of(sprites.map(sprite => sprite.id)).size == sprites.size
    for sprite in sprites {
      expect sprite.x.abs() < edge and sprite.y.abs() < edge
      earlier = last.first_where(other => other.id == sprite.id) else continue
      expect (sprite.x - earlier.x).abs() + (sprite.y - earlier.y).abs() < 0.9
    }

    last = sprites
    ms += 25.0
  }
}

test "each noise comes once, in order, however the time is cut into frames" (frame_ms: u8) {
  // The cat lands, the toast sticks to it, and then the fork parts them.
  film = of_turn(Kitchen(grid_of("______ ______ ______ ______ u_t_c_ XXXXXX")), :right)
  var cues = List<Cue>(), ms = 0.0
  while ms < film.ms() {
    cues.append(film.cues_between(ms, ms + F64(frame_ms) + 1.0))
    ms += F64(frame_ms) + 1.0
  }

  expect cues == [:swing, :thud, :hum, :clang]
}

test "a turn's noises at once are those that its frames ask for, with none twice" (
  sketch: Sketch,
  turn: Turn,
) {
  before = Kitchen(sketch.grid())
  film = of_turn(before, turn)
  var heard = Set<Cue>(), ms = 0.0
  while ms < film.ms() {
    for cue in film.cues_between(ms, ms + 16.0) { heard.add(cue) }
    ms += 16.0
  }

  expect Set.of(film.cues_at_once()) == heard and film.cues_at_once().size == heard.size
  expect of_undo(before, turn).cues_at_once() == []
}
