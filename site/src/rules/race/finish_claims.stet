// What a tick of the race promises about the finish. None of this runs.
part of race

// Those who have arrived keep their places and times. Those who arrive now come after them, with
// this tick's time, and none is placed behind a cabin that it's ahead of.
pub spec fn places_fairly(before: Race, after: Race) -> Bool {
  settled = before.arrivals.size
  after.arrivals.size >= settled
    and after.arrivals[..settled] == before.arrivals
    and every later in settled..after.arrivals.size {
      after.arrivals[later].tick == after.tick and every earlier in settled..later {
        after.cabin(after.arrivals[earlier].line).x >= after.cabin(after.arrivals[later].line).x
      }
    }
}
