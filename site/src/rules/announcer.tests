import ./lines { Line }
import ./obstacle { Kind }

fn stay_quiet(edit announcer: Announcer, ticks: Int) {
  for _ in 0..ticks { expect not announcer.listen([], false) }
}

test "a bump is explained at once, and differently the second time" {
  var announcer = Announcer(0)
  expect announcer.listen([:showered(:red, :blue), :bumped(:red, :tank)], false)
  expect announcer.words == "A minor adjustment has been made to the local water pressure."
  expect announcer.listen([:bumped(:red, :tank)], false)
  expect announcer.words == "That sound was the arrival gong. We have not arrived."
}

test "lesser news doesn't interrupt, and names the right rival" {
  (event, words) = each(
    (Event.showered(:red, :blue), "Some luggage has been forwarded to La Cebra."),
    (Event.showered(:green, :red), "We thank Don Fausto for a generous donation of ice."),
    (Event.bumped(:blue, :band), "La Cebra is making a scheduled inspection of the brass band."),
  )
  var announcer = Announcer(0)
  expect not announcer.listen([event], false)
  stay_quiet(edit announcer, 240)
  expect announcer.listen([event], false) and announcer.words == words
}

test "after eight quiet seconds, service is operating normally" {
  var announcer = Announcer(0)
  stay_quiet(edit announcer, 479)
  expect announcer.listen([], false) and announcer.words == "Service is operating normally."
}

test "your spill on a tank, the band or the pitch is announced, and a rival's isn't" {
  (kind, words) = each(
    (Kind.tank, "The neighborhood's water has been delivered early."),
    (Kind.band, "The tuba is now served chilled."),
    (Kind.football, "The pitch has been refreshed, at no cost to either side."),
  )
  var announcer = Announcer(0)
  stay_quiet(edit announcer, 240)
  expect not announcer.listen([:sprinkled(:blue, kind)], false)
  expect announcer.listen([:sprinkled(:red, kind)], false) and announcer.words == words
}

fn Announcer.is_saying(self, topic: Topic) -> Bool { script.wordings(topic).has(@words) }

test "a delay that you cause or suffer is announced at once, in three ways, naming the rival" {
  (rival, name) =
    each((Line.yellow, "Doña Remedios"), (Line.green, "Don Fausto"), (Line.blue, "La Cebra"))
  var announcer = Announcer(0), said = Set<Text>()
  for (giver, victim) in [(Line.red, rival), (rival, Line.red)] {
    for _ in 0..3 {
      expect announcer.listen([:showered(giver, victim), :delayed(giver, victim)], false)
      expect announcer.words.contains("minor adjustment") and announcer.words.contains(name)
      expect announcer.is_saying(
        if giver == :red { :caused_delay(rival) } else { :suffered_delay(rival) }
      )
      said.add(announcer.words)
    }
  }

  expect said.size == 6
}

test "a delay between two rivals isn't announced" {
  var announcer = Announcer(0)
  stay_quiet(edit announcer, 240)
  expect not announcer.listen([:delayed(:blue, :green)], false)
}

test "a delay interrupts a rival's bump, but waits until your own has been read" {
  var announcer = Announcer(0)
  stay_quiet(edit announcer, 240)
  expect announcer.listen([:bumped(:blue, :band)], false)
  expect announcer.listen([:delayed(:green, :red)], false)

  expect announcer.listen([:delayed(:red, :blue), :bumped(:red, :tank)], false)
  stay_quiet(edit announcer, 238)
  expect not announcer.listen([:delayed(:red, :yellow)], false)
  expect announcer.is_saying(:bumped(:tank))
  for line in [Line.blue, :yellow] {
    expect announcer.listen([], false) and announcer.is_saying(:caused_delay(line))
    stay_quiet(edit announcer, 239)
  }

  stay_quiet(edit announcer, 200)
}

test "of two delays in one tick, the second is announced next" {
  var announcer = Announcer(0)
  expect announcer.listen([:delayed(:green, :red), :delayed(:red, :blue)], false)
  expect announcer.is_saying(:suffered_delay(:green))
  stay_quiet(edit announcer, 239)
  expect announcer.listen([], false) and announcer.is_saying(:caused_delay(:blue))
}
