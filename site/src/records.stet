// The best time on each route, kept in the browser.
import json { Json }
import storage
import ./rules/routes { Route }

type Ticks = Int where 0 < it < 1_000_000_000

data Records { best_ticks: Map<Text, Ticks> = Map() }
Records is Json

// The results say if a save has failed. The library's notice would stay, and cover the pads.
live saved = storage.slot("records", Records {}, shows_notice: false)

pub fn best(route: Route) -> Int? { Int(try @saved.value.best_ticks.get(route.name)) }

// How a run compares with the route's saved time.
pub type Verdict = first_time | new_best | no_record

fn judge(time: Int, record: Int?) -> Verdict {
  // Praise is for beating a saved time, and for nothing else.
  claim (result == :new_best) == (record is some(to_beat) and time < to_beat)
  claim (result == :first_time) == (record is none)

  best_time = record else return :first_time
  if time < best_time { :new_best } else { :no_record }
}

// Saves the time if it's the first or the best yet.
pub fn submit(route: Route, time: Int) -> Verdict {
  verdict = judge(time, best(route))

  // No two unscheduled services take the same course, so their times can't be compared.
  if route == :unscheduled or verdict == :no_record { return :no_record }
  ticks = Ticks.of(time) else return :no_record
  @saved.change(
    it => it.best_ticks[route.name] = min(ticks, it.best_ticks.get(route.name) else ticks)
  )
  verdict
}

// Whether the latest run, which got this verdict, had a time to save and it couldn't be saved.
pub fn is_unsaved(verdict: Verdict) -> Bool { verdict != :no_record and @saved.has_failed }
