// The state of the game, and the clock that drives it.
import ./levers
import ./records
import ./rules/advice { Advice, advise }
import ./rules/announcer { Announcer }
import ./rules/lines { ticks_per_second }
import ./rules/pilot
import ./rules/race { Race }
import ./rules/routes { Route }
import ./sound

// After a longer gap between frames than this, the race slows down and doesn't jump.
const longest_frame_ms = 250.0
const ticks_per_count = 40

// Behind the menu, a race drives itself.
pub type Phase = menu | counting(ticks_left: Int) | racing | arrived(records.Outcome)

pub var phase = Phase.menu
pub var is_paused = false
pub var route = Route.commute
pub var race = Race(Route.commute.course(0))
pub var announcer = Announcer(0)
pub var next_step = Advice.carry_on

// The part of a tick that has passed since the last one was played.
pub var lag = 0.0

pub live is_driving = @phase is :counting(_) | :racing

pub live countdown: Int? = if @phase is :counting(ticks) {
  ticks.ceil_div(ticks_per_count)
} else {
  none
}

pub fn start(chosen: Route) {
  sound.wake()
  @route = chosen
  seed = Random.below(1_000_000_000)
  @race = Race(chosen.course(seed))
  @announcer = Announcer(seed)
  @next_step = advise(@race.course, @race.cabin(:red), :carry_on)
  @phase = :counting(3 * ticks_per_count)
  @is_paused = false
}

pub fn show_menu() {
  @race = Race(@route.course(0))
  @phase = :menu
  @is_paused = false
}

pub fn pause() { @is_paused = @is_driving }

pub fn resume() { @is_paused = false }

task keep_time {
  run while not @is_paused

  var last_frame = await Window.next_frame()
  loop {
    now = await Window.next_frame()
    @lag += min(now - last_frame, longest_frame_ms) * F64(ticks_per_second) / 1000.0
    last_frame = now
    while @lag >= 1.0 {
      @lag -= 1.0
      play_tick()
    }
  }
}

fn play_tick() {
  match @phase {
    :menu => play_demonstration()
    :counting(ticks) => count_down(ticks)
    :racing => play_race()
    :arrived(_) => _ = @race.step(pilot.field(@race, none))
  }
}

fn count_down(ticks: Int) {
  if ticks % ticks_per_count == 0 or ticks == 1 { sound.count(ticks == 1) }
  @phase = if ticks > 1 { :counting(ticks - 1) } else { :racing }
}

fn play_demonstration() {
  if @race.tick == 0 and Window.matches_media("(prefers-reduced-motion: reduce)") { return }
  _ = @race.step(pilot.field(@race, none))
  if @race.is_over() { show_menu() }
}

fn play_race() {
  load_before = @race.cabin(:red).load()
  events = @race.step(pilot.field(@race, levers.controls()))
  @next_step = advise(@race.course, @race.cabin(:red), @next_step)
  load = @race.cabin(:red).load()
  if load > load_before { sound.patter(load) }
  if load < load_before { sound.spill() }
  if events.any(event => event is :bumped(:red, _)) { sound.bump() }
  if @announcer.listen(events, not @race.cabin(:red).has_room()) { sound.chime() }
  if events.has(:arrived(:red)) { arrive() }
}

fn arrive() {
  @phase = :arrived(records.submit(@route, @race.tick))
  sound.fanfare()
}
