# Service Is Operating Normally

This is a cable car race over La Paz, drawn in chalk on slate, that you play in a browser. You can't steer, but it's hailing. Linger under a cloud, and the hail on your roof sinks you beneath the laundry and the crossing lines. Rock the cabin, and you rise over the water tanks and the football match, while what you spill sinks whoever is below.

## Your first race

You need Stet, and Node 22.15 or later. Stet's pages are experimental, and the game has only been tried in Chromium. Run this in the project's folder, and open http://127.0.0.1:8080.

    stet run --watch

1. Press Enter to board The Morning Commute. Yours is the red cabin, and it sets off by itself after a count of three.
2. The gauge at the bottom shows your load in stones, with the loads that pass the next obstacle in green. It starts with "Under the laundry: at least 50".
3. When it says "Too light. Linger here!", hold ↓. Let go at "Just right. Hurry!", and you pass under the laundry.
4. It now says "Over the water tank: at most 44". Hold ← and → by turns until the load is right again, and you clear the tank.
5. Carry on like that to Central, and hold ↑ whenever it says to hurry.

If you ignore the gauge and hold ↑ from start to finish, the results say "4th into Central", with a time of 0:51.1 and four bumps.

| Hold | To |
|-|-|
| ↓ or S | linger |
| ↑ or W | hurry |
| Space | stop |
| ← and →, or A and D | lean. One way aims a spill, and rocking between the two empties the roof |

The five pads on the screen do the same for a finger or a mouse. P or Escape pauses, and R starts again.

## The rules, and how they're checked

Whatever isn't called proved here is only tested. A proof covers every course that can be built, and any controls for any cabin. The race moves in ticks, and there are 60 in a second. The proofs have three limits:

- They don't show that the code never panics or hangs.
- They stop at the rules. That your keys reach your cabin, and that the page shows what the rules worked out, are only tested.
- A safe or least load means the one that's worked out for the gauge, which is proved safe for where your cabin is now. That the gauge gives the right loads ahead of time is only tested.

### Hail

A roof holds 100 stones, and after that even a rival's spill falls past it. A higher roof shelters a lower one. Spilled stones keep their cabin's color. Tanks, the city's roofs and the pitch count as the ground.

These things are proved:

- Each stone on a roof lowers its cabin by the same distance, and has one dot in the heap.
- No stone is lost. Each one that has left a cloud is on a roof, in the air or on the ground, and one that's rocked off a roof goes into the air.
- A stone in the air goes down in every tick, and stops only at a roof, a tank, the band, the pitch or the street. It falls through none of them, except a roof that's full or that spilled it.
- A heap changes only by what it spills and catches, and by what the wind blows in (see "Storms"). The wind adds nothing to a cabin that's tilted or spilling.
- The race reports every spill that lands on another cabin. It reports one that stops at a tank, the band or the pitch just when it came from above, going by the last top that it passed over.
- If a stone reaches two roofs at once, the higher one catches it. This is proved of the code that lands one stone, but not of a whole tick.

It's only tested that rocking spills a heap, and from which edge, that "from above" is right over a stone's whole flight, and that the reported spills are announced and counted.

### Storms

Storms stay put and never run out. A cabin can't reverse, so you can still leave one too light.

Shelter can't starve you. While you linger in the thick of a storm before a crossing, your share grows by one stone every eight ticks, and if you spill below it, it drops to what you have left. If you're steady (within about four degrees of upright) and short of your share, the wind blows a stone straight onto your roof, and it isn't drawn falling. An open roof catches three times as much, so this seldom happens.

These things are proved:

- Each crossing has a storm before it, with no tank, band or match in between.
- Whatever the rivals do, you'll be heavy enough for the crossing if you enter the thick steady and at lingering speed, linger or stop all through it, and don't lean until you're past the crossing. You may then be too heavy for a tank that stands under it.
- Some load is always safe, and an empty cabin clears every tank, band and match.

It's only tested that a cabin is steady half a second after you stop rocking, and that waiting in a storm fills the roof. Generated courses test that there's still enough hail under a rival if you arrive at full speed and brake in the thick.

### Bumps

A cabin counts as an upright box, from its floor up to its grip on the cable. All of that has to pass under a crossing, so one that's too high bumps when its nose reaches the pole.

These things are proved:

- A cabin is bumped exactly when it starts a tick touching an obstacle that hasn't bumped it before. That adds one to its bumps, takes no hail from anyone, and moves nobody back.
- It stands for two seconds, whatever its driver does, and then scrapes along until it's past or at a safe height.
- At all other times, a racing cabin brakes or speeds up at the usual rates toward the pace that it's asked for, and only scraping or a delay holds it below that. It moves forward unless it's told to stop.

It's only tested that each bump is reported once.

### Stops

You can hold Stop anywhere, for as long as you like, while the clock runs on. At rest you can still lean and spill.

These things are proved:

- Stop overrides linger and hurry, whichever you pressed last. Your cabin brakes at the usual rate, stays at rest, and moves in the first tick after you let go, unless it's standing after a bump.
- A stop is neither a bump nor a shelter. It costs no dignity, and the rules for hail, bumps and delays all apply at rest. So you're bumped if you rise or sink into something, and the two seconds of a bump or a delay still run out.
- No rival ever asks for a stop.

It's only tested that Space or the pad starts and ends a stop, and lights the pad. Random mixes of keys, a finger, the mouse and pauses test that you stay at rest while you hold Stop and stay on the page.

### Delays

Land eight stones on one rival within a second, and it suffers a minor delay. Rivals can do the same to you. These things are proved:

- A cabin is delayed exactly when it has caught eight stones that count from one other cabin within 60 ticks. Different cabins' stones don't add up, and the sky's never count.
- No stone counts during a delay or the three seconds of respite after it, on a cabin that's standing after a bump, or once either cabin has arrived. Each of those also wipes the count. Such stones still land and weigh.
- The race reports the delay and credits it to the giver, or in a tie to the first of red, yellow, green and blue. No delay is forgotten or counted twice, and the four drivers' counts add up to all the delays.
- For the next two seconds, the cabin brakes to half its cruising speed and can't go faster. It can still linger and stop, and the delay keeps running out during a bump.
- A delay takes no hail, ground or dignity from anyone, and the other rules still hold, so a delayed cabin that lingers gets enough hail. Going slower does keep it longer under a cloud or a rival.

The rest is only tested. A delayed cabin can still lean, and wears a "Minor delay" sign in the giver's color. Yours shows the seconds left. Your stones that count against a rival show as tally marks beside it, and the results give each driver's "Delays caused".

### The ring

A red ring marks the rival that a tip would land on and count against, and its arrow shows which way to lean. Each lean has its own, so there can be two. It goes by whether the stone would count when it lands, so it comes back just before a respite ends. A rival on which it wouldn't count still shelters one below. A tip with no ring counts like any other.

**The ring is an estimate.** It follows one average stone, as if everyone kept their speed and height, but real stones scatter and a roof takes a moment to tilt. These things are proved:

- There's no ring unless you carry 22 stones. With any load that has a ring, a cabin that hasn't been rocked yet spills at least eight in a second's lean, either way. That doesn't mean that all eight land.
- While the gauge asks for a least load, as in "at least 50" or "50 to 72", there's no ring unless you carry 20 more. So there's none before a crossing that takes more than 80. If you go on tipping after the ring has gone, you can still end up too light.
- There's never a ring on a rival that's full, standing after a bump or delayed, or once either of you has arrived.

It's only tested that a ring does appear, with just those loads, on the rival that an average stone would hit, and that there's none for a stone that would land in a respite. Tests also show that a lean spills eight once you're upright and still after rocking, and that 21 stones are too few for that.

### The gauge

The gauge never tells you to stop. It says "Linger and rock!" if rocking at your present speed, or at cruising speed if you're slower, wouldn't shed enough with 0.4 seconds to spare, allowing for any thick of the storm on the way.

It's proved that it says to hurry just when your load is safe, and to rock just when you're too heavy. It's also proved that "Linger and rock!" stays, however you slow down, until you're light enough or reach the obstacle.

The rest, including whether there's time to shed without lingering, is only tested, on generated courses with no rival near. If you obey at once, and linger while you rock, you get through without a bump, even between a crossing and a tank or with a full roof to shed. If you're up to a quarter of a second late, you never hit a tank, band or match that stands by itself.

**The gauge can fail you.** Where a tank stands under a crossing, a quarter of a second is enough to rock off too much and hit the crossing. Nor does it foresee a rival's spill, which can sink you into something at the last moment.

### Keys and pauses

The driving keys go by their place on the keyboard, and P and R by their letter. It's proved that while you're driving, a key that's both, as R is in Colemak, never pauses or restarts the race. The rest is only tested.

- If you hold both linger and hurry, or both leans, the newer one wins.
- Space only stops the cabin during a race, so it takes Enter to press Sound or Pause.
- Any driving key or pad that's down when you carry on from a pause is held, Stop included. Letting go of one that you were holding doesn't end the pause.
- A key also stays held when you start again, by R or from a pause. Arriving, or going back to the menu, lets go of everything.
- Leaving the tab or the window pauses the race and lets go of everything, even Stop, since the page can't know what you did there.

### Routes and rivals

There are three fixed routes, and one that's different every time. About the first 30% of each is El Alto and the last 30% is the center, with the brick hillsides between. Each drops from 4,100 meters to 3,600, and every pylon gives its altitude.

You start at the back. The four cables change places at each pylon, so everyone has a turn on top. Rivals have your top speed and your other controls. They ease off when they're far ahead of you, and concentrate when they're behind.

Three recorded races test that the same controls give the same race.

### Results and best times

It's proved that a cabin has arrived once it reaches the finish, and that the order and times of arrival never change once they're recorded. Of cabins that cross the line in one tick, the one that's furthest past it comes first. It's also proved that a time is judged a new best just when it beats the time that it's compared with. The rest is only tested.

- The places and times that are shown come from that record, and cabins that are still racing are placed by distance. A dead heat goes to red, then yellow, green and blue.
- Your browser keeps your best time on each fixed route. Your first is "the time to beat", and only a faster one is "your best time yet".
- If the browser won't save a time, the results say so in chalk. It still stands as your best until you reload, so a run that doesn't beat it has nothing to save, and says nothing. The next save that works includes it. A choice of sound that can't be saved lasts as long, and nothing is said.
- A tap, a click or a press of Space that begins in the results' first second presses nothing and doesn't move the focus, however late it ends. Enter and Escape work at once.

### Announcements

The announcements are only tested, and no test listens to the sound.

- Your bump's announcement has four seconds to be read. A delay that you cause or suffer is announced at once, or after those four seconds if it falls in them. The second of two in one tick is announced afterward too. Delays between rivals aren't announced.
- Your spill is announced if it comes down on a tank's lid, the band's stage or the pitch, but such lesser news is dropped if it comes in the four seconds after another announcement. A spill that hits a tank's side or legs, or a wall, stops there unannounced.

### The picture

The picture is only tested, by reading pixels from some frames of the fixed routes. Your cabin and heap, and the marks at the edges, are read on a phone either way up and on larger screens, and the rest only at a desktop's size. Other tests check that the menu, the pads and the results fit, and that the words at the top are on bare slate.

- Each cabin is drawn with its dots and its sag, on a cable that passes through its grip. No dot of a heap hides another. Falling stones are drawn where they are, and a cloud is shaded where its storm is thick.
- Each heap has a rim in its cabin's color. Where heaps overlap, yours covers yellow's, then green's and blue's. Every heap is in front of the rings, tallies and signs, so in a bunch it may cover part of them.
- Each kind of obstacle, and every one on Match Day, is drawn about as wide and as high as it bumps. Over each cabin's length, a crossing comes within eight pixels of that height, and anything else within twenty. A spill stops about where the lid, the stage or the pitch is drawn.
- Where they'd cover the guide's "over" or "under", a bump's noise moves up and a sign is let down on its strings.
- A rival that's off the screen is marked at that edge, in its color, at the height at which its roof would come into view.
- Three frames after the browser resets its graphics, every canvas has just the pixels that it had, on every screen, with the race where it was. That's tested on an unaccelerated canvas and an emulated GPU, but not on a real graphics card.

**The picture can be slow to come back** after a reset, since it's drawn afresh, as when the page opens. That takes about half a second unaccelerated, and about ten seconds on an emulated GPU, which needs three even if nothing is repainted. No test times it.

## Working on the code

    stet test           # the page's tests need Chromium
    stet test --scripts # also resets the browser's graphics, with Python 3. slow/ has more of that
    stet prove
    stet release        # writes the site to site/dist

The code is in site/src. Start at `Race.step` in rules/race.stet, which lists a tick's steps and promises, and names the file for each. The rules have no vars or views. game.stet holds the state and the clock, and input.stet says what holds a lever and what lets go. picture/ draws a race on a canvas, and views/ has the markup, with a view's own styles beside it. Tests share what's in the three helpers.tests, and set up a race with `staged` from rules/race.tests.

The page uses Stet's look, icons, dialog, shortcuts and data_table. It leaves out toasts, since an announcement replaces the last one beside the passenger, where toasts would stack up over the pads. The driving keys don't go through shortcuts, which hears a press but not a release.
