// Which of a tick's spills count toward a delay. The ledger in ../delay.stet adds them up, and what
// a tick promises about them is in delay_claims.stet.
part of race

// All of a tick's stones are counted first, so the order in which they landed doesn't matter.
fn Race.judge_delays(edit self, edit events: List<Event>) {
  // Giving a delay takes no hail, ground or dignity from anyone.
  claim identical(self, Race { ..old self, ledger: @ledger })
  claim @ledger.hits
    == (old @ledger.hits + showers(old events, @tick)).filter(hit => counts_now(old self, hit))
  claim delays_fairly(old self, self)
  claim if (old events).all(it => it is not :delayed(_, _)) {
    reports_delays(old self, self, events)
  }

  claim events
    == old events + new_delays(old self, self).map(it => Event.delayed(it.giver, it.victim))

  hits = (@ledger.hits + hits_in(events, @tick)).filter(hit => @counts(hit))
  for delay in @ledger.judge(hits, @tick) { events.push(:delayed(delay.giver, delay.victim)) }
}

// A stop isn't a bump, so stones count on a cabin that's at rest by choice.
fn Race.counts(self, hit: Hit) -> Bool {
  claim result == counts_now(self, hit)

  @tick - hit.tick < counting_ticks
    and @arrival_tick(hit.from) is none
    and @arrival_tick(hit.onto) is none
    and not @cabin(hit.onto).was_stalled
    and not @ledger.spares(hit.onto, @tick)
}

fn hits_in(events: [Event], tick: Int) -> List<Hit> {
  claim result == showers(events, tick)

  var hits = List<Hit>()
  for event in events {
    if event is :showered(from, onto) { hits.push(Hit { from, onto, tick }) }
  }

  hits
}
