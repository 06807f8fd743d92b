// Chooses what to announce, and leaves each announcement up for long enough to be read.
import ./lines { ticks_per_second }
import ./race { Event }
import ./script { Topic }

const reading_ticks = 4 * ticks_per_second
const longest_silence = 8 * ticks_per_second

pub type Announcer {
  pub readonly words: Text = script.welcome,
  ticks_shown: Int = 0,
  is_about_bump: Bool = false,
  // Delays that couldn't be announced when they happened, oldest first.
  postponed: List<Topic> = [],
  mentions: Map<Topic, Int> = Map(),
  seed: Int,
}

// The seed chooses the wording that each topic starts from.
pub fn Announcer.new(seed: Int) -> Announcer { Announcer { seed } }

fn topic_of(event: Event) -> Topic? {
  match event {
    :bumped(:red, kind) => :bumped(kind)
    :bumped(line, kind) => :rival_bumped(line, kind)
    :showered(:red, line) => :gave(line)
    :showered(line, :red) => :received(line)
    :delayed(:red, line) => :caused_delay(line)
    :delayed(line, :red) => :suffered_delay(line)
    :sprinkled(:red, kind) => :sprinkled(kind)
    else => none
  }
}

// Hears one tick's events, and returns true if there's a new announcement.
pub fn Announcer.listen(edit self, events: [Event], is_roof_full: Bool) -> Bool {
  @ticks_shown += 1
  topic = @choose(events.filter_map(topic_of), is_roof_full) else return false
  choices = script.wordings(topic)
  edit mentions = @mentions.get_or_insert(topic, 0)
  @words = choices[(@seed + mentions).floor_mod(choices.size)]
  mentions += 1
  @ticks_shown = 0
  @is_about_bump = topic is :bumped(_)
  true
}

// The player's own bump interrupts anything, and a delay interrupts anything but that.
fn Announcer.choose(edit self, news: [Topic], is_roof_full: Bool) -> Topic? {
  first_fresh = @postponed.size
  @postponed.append(news.filter(topic => topic is :caused_delay(_) | :suffered_delay(_)))
  if news.first_where(topic => topic is :bumped(_)) is some(disaster) { return disaster }

  is_being_read = @ticks_shown < reading_ticks
  if is_being_read and @is_about_bump { return none }
  if @postponed.size > first_fresh { return @postponed.remove(first_fresh) }
  if is_being_read { return none }
  if not @postponed.is_empty() { return @postponed.remove(0) }
  if news.first() is some(topic) { return topic }
  if @ticks_shown < longest_silence { return none }
  if is_roof_full { :full_roof } else { :routine }
}
