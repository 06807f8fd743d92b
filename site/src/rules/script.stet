// Everything that the announcer can say.
import ./lines { Line }
import ./obstacle { Kind }

pub type Topic =
  | routine
  | full_roof
  | bumped(Kind)
  | rival_bumped(Line, Kind)
  | gave(Line)
  | received(Line)
  | caused_delay(Line)
  | suffered_delay(Line)
  | sprinkled(Kind)

pub const welcome = "Welcome aboard. Some light weather is expected. Service is operating normally."

pub fn wordings(topic: Topic) -> List<Text> {
  match topic {
    :routine => [
      "Service is operating normally.",
      "The noise on the roof is part of the roof.",
      "Any change in altitude is included in your fare.",
      "On your left, Illimani. It is also operating normally.",
      "This is not a race. We merely intend to arrive first.",
      "Passengers are reminded that the cable is supposed to do that.",
    ]
    :full_roof => [
      "The upper deck is now full. Further hail should wait for the next cabin.",
      "This cabin is now calling at street level.",
    ]
    :bumped(kind) => excuses(kind)
    :rival_bumped(line, kind) => [
      "{line.driver} is making a scheduled inspection of {kind.title}.",
      "{line.driver} has opened a new stop at {kind.title}.",
    ]
    :gave(line) => [
      "Some luggage has been forwarded to {line.driver}.",
      "{line.driver} has been moved to a lower tier of service.",
      "Complimentary ice has been served to {line.driver}.",
    ]
    :received(line) => [
      "We thank {line.driver} for a generous donation of ice.",
      "Following a transfer from {line.driver}, we offer a closer view of the city.",
    ]
    :caused_delay(line) => [
      "A minor adjustment has been made to {line.driver}'s timetable.",
      "{line.driver} is being held for a minor adjustment. We can't think why.",
      "After a minor adjustment, {line.driver} has more time to enjoy the view.",
    ]
    :suffered_delay(line) => [
      "{line.driver} has kindly made a minor adjustment to our speed.",
      "A minor adjustment to our arrival time is sponsored by {line.driver}.",
      "We are not late. We have had a minor adjustment from {line.driver}.",
    ]
    :sprinkled(:football) => [
      "The pitch has been refreshed, at no cost to either side.",
      "Play continues with several additional balls.",
    ]
    :sprinkled(:band) => [
      "The tuba is now served chilled.",
      "We have joined the percussion section.",
    ]
    :sprinkled(_) => ["The neighborhood's water has been delivered early."]
  }
}

fn excuses(kind: Kind) -> List<Text> {
  match kind {
    :laundry => [
      "We are pausing briefly to have the windows wiped.",
      "Would the owner of a large petticoat please meet us at the terminus.",
    ]
    :wires => [
      "We are making a connection. In fact, several hundred.",
      "Your call is important to us, and is wrapped around the cabin.",
    ]
    :purple_line => [
      "Change here for the Purple Line. Quickly, if possible.",
      "We are pleased to announce a merger with the Purple Line.",
    ]
    :tank => [
      "A minor adjustment has been made to the local water pressure.",
      "That sound was the arrival gong. We have not arrived.",
    ]
    :band => [
      "Live music is now available inside the cabin.",
      "A minor adjustment has been made to the second trombone.",
    ]
    :football => [
      "This service has come on as a substitute.",
      "We are being held briefly while the referee considers offside.",
    ]
  }
}

pub table farewell(place: Int) -> Str {
  1    => "We have arrived first, as timetabled. Nothing happened on the way."
  2    => "We have let one other service go ahead, as a courtesy."
  3    => "We have arrived comfortably within the top three."
  else => "The timetable has been adjusted, and we are exactly on time."
}
