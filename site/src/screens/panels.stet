// What's said around the kitchen while it's played.
import ../art/stars { Stars }
import ../rules/grid { Grid, Tally }
import ../rules/progress { stars_for }

pub view Scoreboard(grid: Grid, turns: Int, par: Int?) {
  <dl class="scoreboard">
    <div>
      <dt>"Turns"</dt>
      <dd>
        "{turns}" if par is some(fewest) { <small>" par {fewest}"</small> }
      </dd>
    </div>
    <Count label="Cats" tally={grid.cats()}/>
    <Count label="Toast" tally={grid.slices()}/>
  </dl>
}

view Count(label: Str, tally: Tally) {
  if tally.total > 0 {
    <div class.done={tally.home == tally.total}>
      <dt>{label}</dt>
      <dd>"{tally.home}" <small>" of {tally.total}"</small></dd>
    </div>
  }
}

pub view Won(turns: Int, par: Int?, children: view(), on.restart) {
  <section class="verdict" role="alert">
    <h2>"Spotless!"</h2>
    if par is some(fewest) {
      <div class="award"><Stars count={stars_for(turns, fewest)}/></div>
    }
    <p>
      "Done in {turns.with_noun("turn", "turns")}."
      if par is some(fewest) {
        if turns == fewest {
          " Nobody could do it in fewer."
        } else {
          " It can be done in {fewest}."
        }
      }
    </p>
    <div class="choices">
      <button on.click={on.restart()}>"Play again"</button>
      children()
    </div>
  </section>
}

pub view Buttered(turns_back: Int?, on.undo, on.go_back: Int) {
  <section class="verdict" role="alert">
    <h2>"Butter on the floor!"</h2>
    <div class="choices">
      <button class="primary" autofocus on.click={on.undo()}>"Take it back"</button>
      if turns_back is some(turns) and turns > 1 {
        <GoBack turns={turns} on.click={on.go_back(turns)}/>
      }
    </div>
  </section>
}

pub view GoBack(turns: Int, ...button) {
  <button ...>"Go back {turns.with_noun("turn", "turns")}"</button>
}
