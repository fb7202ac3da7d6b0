// The list of kitchens, with the stars that each has earned.
import ../art/picture { Picture }
import ../art/stars { Stars }
import ../rules/levels { Level, Meal }
import ../saved
import ../scene/scene

pub view Menu() {
  for meal in Meal.all {
    <section class="meal">
      <header><h2>{meal.title}</h2><p class="muted">{meal.blurb}</p></header>
      <ol>
        for index, level in levels.all if level.meal == meal {
          <Card level={level} number={index + 1}/>
        }
      </ol>
    </section>
  }
}

view Card(level: Level, number: Int) {
  <li>
    <a href="/kitchens/{level.id}">
      <div class="miniature" aria-hidden="true">
        <Picture scene={scene.still(level.kitchen())}/>
      </div>
      <strong>"{number}. {level.title}"</strong>
      <span class="score">
        <Stars count={saved.progress.stars(level)}/>
        <small>
          if saved.progress.best_for(level.id) is some(best) {
            "Best {best}, par {level.par}"
          } else {
            "Par {level.par}"
          }
        </small>
      </span>
    </a>
  </li>
}
