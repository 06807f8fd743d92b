// The best time on each route, kept in the browser.
import json { Json }
import storage
import ./rules/routes { Route }

type Ticks = Int where 0 < it < 1_000_000_000

data Records { best_ticks: Map<Text, Ticks> = Map() }
Records is Json

live saved = storage.slot("records", Records {})

pub fn best(route: Route) -> Int? { Int(try @saved.value.best_ticks.get(route.name)) }

// Saves the time if it's the best yet, and returns true if so.
pub fn submit(route: Route, time: Int) -> Bool {
  // No two unscheduled services take the same course, so their times can't be compared.
  if route == :unscheduled or (best(route) is some(record) and record <= time) { return false }
  ticks = Ticks.of(time) else return false
  @saved.change(
    it => it.best_ticks[route.name] = min(ticks, it.best_ticks.get(route.name) else ticks)
  )
  true
}
