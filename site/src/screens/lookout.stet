// Watches a trail for dead ends. A search can take several frames, so it's done in a worker, and a
// turn never waits for it.
import worker
import ../rules/dead_end { DeadEnd }
import ../rules/game { Trail }
import ../saved

pub helper lookout(trail: Trail) {
  var known: DeadEnd? = none

  pub live first_crossed = if saved.warns { @known?.first_crossed(trail) } else { none }
  pub live turns_back = if saved.warns { @known?.turns_back(trail) } else { none }

  // A search isn't restarted by a turn, or quick turning would never let one finish.
  task search {
    run while saved.warns and not (@known is some(found) and found.is_on(trail))

    loop {
      (start, turns) = (copy trail.start, copy trail.turns)

      // If no worker can be loaded, a pause is better than a missed dead end.
      found = await worker.run(() => dead_end.find(start, turns)) else dead_end.find(start, turns)
      if found is not none { @known = found }
      await until trail.turns != turns
    }
  }
}
