// The screen for one of the game's own kitchens.
import ../rules/levels { Level }
import ../saved
import ./frame { NotFound }
import ./play { Play }

pub view LevelScreen(id: Text) at "/kitchens/{id}" {
  match levels.all.find_where(level => level.id == id) {
    some(index) => <Numbered level={levels.all[index]} index={index}/>
    none => <NotFound/>
  }
}

view Numbered(level: Level, index: Int) {
  <title>"{level.title} · Cats, Toast and Gravity"</title>
  <Play
    place={:level(level.id)}
    start={level.kitchen()}
    par={level.par}
    on.win={saved.record_win(level.id, value)}
  >
    view heading() {
      <p class="eyebrow">"{level.meal.title} · Kitchen {index + 1} of {levels.all.size}"</p>
      <h1>{level.title}</h1>
      <p class="tip">{level.tip}</p>
    }
    view onward() {
      if levels.all.get(index + 1) is some(next) {
        <a class="button primary" href="/kitchens/{next.id}" autofocus>"Next kitchen"</a>
      } else {
        <a class="button primary" href="/" autofocus>"See your stars"</a>
      }
    }
  </Play>
}
