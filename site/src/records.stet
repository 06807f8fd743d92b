// The best time on each route, kept in the browser.
import json { Json }
import storage
import ./rules/routes { Route }

type Ticks = Int where 0 < it < 1_000_000_000

data Records { best_ticks: Map<Text, Ticks> = Map() }
Records is Json

// The results say if a save has failed. The library's notice would stay, and cover the pads.
live saved = storage.slot("records", Records {}, shows_notice: false)

pub fn best(route: Route) -> Int? { Int(try @saved.value.best_ticks.get(route.name)) }

// How a run compares with the route's saved time. An untimed one has no time that can be kept.
pub type Verdict = untimed | first_time | new_best | not_faster

// `has_failed_to_save` is true only if this run set a time, and the browser wouldn't keep it.
pub data Outcome { verdict: Verdict, has_failed_to_save: Bool = false }

fn judge(time: Int, record: Int?) -> Verdict {
  // Praise is for beating a saved time, and for nothing else.
  claim (result == :new_best) == (record is some(to_beat) and time < to_beat)
  claim (result == :first_time) == (record is none)

  best_time = record else return :first_time
  if time < best_time { :new_best } else { :not_faster }
}

// Saves the time if it's the first or the best yet.
pub fn submit(route: Route, time: Int) -> Outcome {
  if not route.is_fixed { return Outcome { verdict: :untimed } }
  verdict = judge(time, best(route))
  if verdict == :not_faster { return Outcome { verdict } }

  ticks = Ticks.of(time) else return Outcome { verdict: :untimed }
  @saved.change(
    it => it.best_ticks[route.name] = min(ticks, it.best_ticks.get(route.name) else ticks)
  )
  Outcome { verdict, has_failed_to_save: @saved.has_failed }
}
