// The state of the game, and the clock that drives it.
import ./rules/lines { ticks_per_second }
import ./rules/pilot
import ./rules/race { Race }
import ./rules/routes { Route }

// After a longer gap between frames than this, the race slows down and doesn't jump.
const longest_frame_ms = 250.0

pub var route = Route.commute
pub var race = Race(Route.commute.course(0))

// The part of a tick that has passed since the last one was played.
pub var lag = 0.0

task keep_time {
  var last_frame = await Window.next_frame()
  loop {
    now = await Window.next_frame()
    @lag += min(now - last_frame, longest_frame_ms) * F64(ticks_per_second) / 1000.0
    last_frame = now
    while @lag >= 1.0 {
      @lag -= 1.0
      play_tick()
    }
  }
}

fn play_tick() { _ = @race.step(pilot.field(@race, none)) }
