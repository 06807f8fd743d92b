// Chooses what to announce, and leaves each announcement up for long enough to be read.
import ./lines { ticks_per_second }
import ./race { Event }
import ./script { Topic }

const reading_ticks = 4 * ticks_per_second
const longest_silence = 8 * ticks_per_second

pub type Announcer {
  pub readonly words: Text = script.welcome,
  ticks_shown: Int = 0,
  mentions: Map<Topic, Int> = Map(),
  seed: Int,
}

// The seed chooses the wording that each topic starts from.
pub fn Announcer.new(seed: Int) -> Announcer { Announcer { seed } }

fn topic_of(event: Event) -> Topic? {
  match event {
    :bumped(:red, kind) => :bumped(kind)
    :bumped(line, kind) => :rival_bumped(line, kind)
    :showered(:red, line) => :gave(line)
    :showered(line, :red) => :received(line)
    :sprinkled(:red, kind) => :sprinkled(kind)
    else => none
  }
}

// Hears one tick's events, and returns true if there's a new announcement.
pub fn Announcer.listen(edit self, events: [Event], is_roof_full: Bool) -> Bool {
  @ticks_shown += 1
  topic = @choose(events.filter_map(topic_of), is_roof_full) else return false
  choices = script.wordings(topic)
  edit mentions = @mentions.get_or_insert(topic, 0)
  @words = choices[(@seed + mentions).floor_mod(choices.size)]
  mentions += 1
  @ticks_shown = 0
  true
}

// Only the player's own bump is worth interrupting for.
fn Announcer.choose(self, news: [Topic], is_roof_full: Bool) -> Topic? {
  if news.first_where(topic => topic is :bumped(_)) is some(disaster) { return disaster }
  if @ticks_shown < reading_ticks { return none }
  if news.first() is some(topic) { return topic }
  if @ticks_shown < longest_silence { return none }
  if is_roof_full { :full_roof } else { :routine }
}
