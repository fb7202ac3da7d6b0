import ./rules/levels
import ./screens/frame { Frame, NotFound }
import ./screens/level

view Home() at "/" in Frame {
  <title>"Cats, Toast and Gravity"</title>
  <main class="flow narrow">
    for each_level in levels.all { <a href="/kitchens/{each_level.id}">{each_level.title}</a> }
  </main>
}

view Elsewhere() at else in Frame { <NotFound/> }
