// How a game's moves look and sound. `kitchen` is where the game is, and the picture follows it.
import ../rules/kitchen { Kitchen, Verdict }
import ../rules/spot { Turn }
import ../scene/film
import ../scene/projector { projector }
import ../scene/scene
import ../sound

pub helper show(kitchen: Kitchen) {
  // Only a turn's ending is heard. Reopening a game, choosing a mark or undoing a restart can bring
  // one back, and that's silent.
  var is_ending_heard = false

  live reel = projector(on.cue: sound.play(value))

  pub live picture = @reel.scene else scene.still(kitchen)

  // The ending isn't given away before it has been seen.
  pub live verdict = if @reel.is_running { Verdict.playing } else { kitchen.verdict() }

  // Nor is a dead end. A buttered game has its own panel in place of the warning.
  pub live may_warn = not @reel.has_turn_to_show and kitchen.verdict() == :playing

  task sound_the_ending {
    restart on @verdict

    if not @is_ending_heard { return }
    match @verdict {
      :won => sound.play(:fanfare)
      :buttered => sound.play(:splat)
      :playing => {}
    }
  }

  // `twist` is how far the room was dragged. If an earlier move is still being shown, the room
  // won't be where it was let go.
  pub fn turn(before: Kitchen, way: Turn, twist: F64) {
    @is_ending_heard = true
    sound.wake()
    @reel.show(film.of_turn(before, way, twist: if @reel.is_running { 0.0 } else { twist }))
  }

  pub fn swing_back(twist: F64) {
    if @reel.is_running { return }
    sound.wake()
    @reel.show(film.of_recoil(kitchen, twist))
  }

  pub fn rewind(before: Kitchen, way: Turn) {
    @is_ending_heard = false
    @reel.show(film.of_undo(before, way))
  }

  // Goes straight to the game's kitchen.
  pub fn cut() {
    @is_ending_heard = false
    @reel.cut()
  }
}
