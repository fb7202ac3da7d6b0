import ./helpers { Sketch, grid_of, picture }

fn game_of(text: Str) -> Game { Game(Kitchen(grid_of(text))) }

test "a buttered floor ends the game, until the turn is undone" {
  var game = game_of("t__ X__ __P")
  expect game.turn(:right)
  expect not game.turn(:left) and game.trail.made() == [:right]
  expect game.undo()
  expect game.trail.kitchen().verdict() == :playing and not game.can_undo()
  expect picture(game.trail.kitchen().grid) == "t__ X__ __P"
}

test "a restart is one step to undo, however often it's pressed" {
  var game = game_of("__B ___ _c_")
  _ = game.turn(:left)
  _ = game.turn(:left)
  expect game.restart() and not game.restart()
  expect game.trail.turns == [] and picture(game.trail.kitchen().grid) == "__B ___ _c_"
  expect game.undo()
  expect game.trail.made() == [:left, :left] and picture(game.trail.kitchen().grid) == "c_B ___ ___"
}

test "every turn can be undone, however long the game has been" {
  var game = game_of("___ _B_ c__")
  for _ in 0..1100 { _ = game.turn(:left) }
  for left in reverse 0..1100 {
    expect game.undo()
    expect game.trail.mark == left
  }
}

test "a game resumes where its turns lead, even to butter, and all of them can be undone" {
  var game = Game.resume(Kitchen(grid_of("t__ X__ __P")), [:right], [])
  expect game.trail.made() == [:right] and game.trail.kitchen().verdict() == :buttered
  expect game.undo()
  expect picture(game.trail.kitchen().grid) == "t__ X__ __P" and not game.can_undo()
}

test "turns that win, or that go on past the end, resume at the start" {
  winnable = Kitchen(grid_of("__B ___ c__"))
  expect Game.resume(winnable, [:right], []).trail.turns == [:right]
  expect Game.resume(winnable, [:right, :right], []) == Game(winnable)
  expect Game.resume(winnable, [:right, :right, :left], []) == Game(winnable)

  slippery = Kitchen(grid_of("t__ X__ __P"))
  expect Game.resume(slippery, [:right, :left], []) == Game(slippery)
}

test "a game resumes with its marks ahead, even a win, unless they go on past the end" {
  start = Kitchen(grid_of("__B ___ c__"))
  trail = Game.resume(start, [:right], [:right]).trail
  expect trail.turns == [:right, :right] and trail.mark == 1
  expect Game.resume(start, [:right], [:right, :left]) == Game(start)
}

test "going back keeps the later marks, and so does the next turn, but the other drops them" {
  var game = game_of("___ _B_ c__")
  for turn in [Turn.left, :left, :right, :left] { _ = game.turn(turn) }
  expect game.go_to(1) and not game.go_to(1) and not game.go_to(5) and not game.go_to(-1)
  _ = game.turn(:left)
  expect game.trail.turns == [:left, :left, :right, :left] and game.trail.mark == 2
  _ = game.turn(:left)
  expect game.trail.turns == [:left, :left, :left] and game.trail.mark == 3
}

type Mark = Int where 0 <= it <= 6
type Press = turn(Turn) | go_to(Mark) | undo | restart

// The model has the turns behind and ahead, and both as they stood before the last restart.
test "a game agrees with a plain list of what has been pressed" (
  sketch: Sketch,
  presses: List<Press>,
) {
  start = Kitchen(sketch.grid())
  var game = Game(start), kitchen = copy start
  var behind = List<Turn>(), ahead = List<Turn>()
  var before_restart: (List<Turn>, List<Turn>)? = none
  for press in presses {
    match press {
      :turn(turn) => {
        expect game.turn(turn) == (kitchen.verdict() == :playing)
        if kitchen.verdict() == :playing {
          behind.push(turn)
          if ahead.first() == turn { _ = ahead.remove(0) } else { ahead = [] }
        }
      }
      :go_to(mark) => {
        _ = game.go_to(mark)
        whole = behind + ahead
        if mark <= whole.size { (behind, ahead) = (whole[..mark], whole[mark..]) }
      }
      :undo => {
        expect game.undo() == (behind.size > 0 or (ahead.is_empty() and before_restart is not none))
        if behind.pop() is some(turn) {
          ahead.insert(0, turn)
        } else if ahead.is_empty() and before_restart.take() is some(both) {
          (behind, ahead) = both
        }
      }
      :restart => {
        expect game.restart() == (behind.size > 0)
        if not behind.is_empty() {
          before_restart = (behind, ahead)
          (behind, ahead) = ([], [])
        }
      }
    }

    kitchen = copy start
    for turn in behind { _ = kitchen.turn(turn) }
    expect game.trail.turns == behind + ahead and game.trail.mark == behind.size
    expect game.trail.kitchen() == kitchen
    expect game.can_undo() == (behind.size > 0 or (ahead.is_empty() and before_restart is not none))
  }
}
