# Service Is Operating Normally

A cable car race over La Paz, drawn in chalk on slate. You can't steer, but it's hailing. Linger under a cloud and the hail on your roof sinks you beneath the laundry and the crossing lines. Rock the cabin and you rise over the water tanks and the football match, while what you spill sinks whoever is below.

| Hold | To |
|-|-|
| ↓ or S | linger |
| ↑ or W | hurry |
| Space | stop, for as long as you like |
| ← and →, or A and D | lean. One way aims a spill, and rocking between the two empties the roof |

The five pads on the screen do the same for a finger or a mouse. P or Escape pauses, and R starts again. The gauge shows your load in stones, with the loads that pass the next obstacle in green. There are three fixed routes, whose best times are kept in your browser, and one that's different every time.

Land eight stones on one rival within a second, and it suffers a minor delay. They can do the same to you.

It's written in Stet, whose pages are experimental, and has only been tried in Chromium.

    stet run --watch    # serves it at http://127.0.0.1:8080, with Node 22.15 or later
    stet test           # the page's tests need Chromium
    stet prove
    stet release        # writes the site to site/dist

## Stops

- While you hold Stop, your cabin brakes at the usual rate until it's at rest, and stays there. That overrides linger and hurry, whichever you pressed last. It works anywhere on the route, and the clock keeps running.
- At rest, you can still lean and spill, and hail still sinks you. When you let go, you speed up as usual toward whatever pace you're holding.
- A stop isn't a bump. It costs no dignity, and it ends as soon as you let go. A bump's two seconds run out whether you hold Stop or not, and so do a delay's.
- Nor is a stop a shelter. A rival's stones count against you as usual, and if you rise or sink into an obstacle while at rest, it bumps you.
- Rivals never choose to stop, and the gauge never tells you to.

## Delays

- A cabin is delayed once it has caught eight stones spilled by one other cabin within 60 ticks, which is a second. Different cabins' stones don't add up, and the sky's never count. If two reach eight together, the one delay is credited to red, then yellow, green and blue.
- For the next two seconds, it brakes to half its cruising speed and can't go faster. It can still linger, stop and lean, and the delay keeps running out during a bump.
- No stone counts during a delay or the three seconds after it, and then every count starts from nothing. Nor does one count on a cabin that's standing after a bump, or once either cabin has arrived. Such stones still land and weigh.
- While you carry eight stones or more, a red ring marks the rival that a tip would land on and count against, and its arrow shows which way to lean. **The ring is an estimate.** It follows one average stone, as if everyone kept their speed and height. Real stones scatter, and a roof takes a moment to tilt.
- While the gauge asks for a least load, as in "at least 50" or "50 to 72", there's no ring unless you carry at least 20 stones more than that. A tip with no ring counts like any other.
- Your stones that count against a rival show as tally marks beside it. A delayed cabin wears a "Minor delay" sign in the giver's color, and yours shows the seconds left.
- A delay that you cause or suffer is announced at once, unless your own bump is being announced, and then it follows that. The results give each driver's "Delays caused".

## The rules that it keeps

The proofs cover every course that can be built, and any controls for any cabin. They're about calls that return, and don't show that the code never panics. They stop at the rules: what's on the canvas is only tested, by reading pixels from some frames of the fixed routes. The player's cabin and heap, and the marks at the edges, are read on a phone either way up and on larger screens, and the rest only at a desktop's size.

**The sag matches the visible heap.**
- Proved: a cabin hangs below its empty cable by the same distance for each stone on its roof, and its heap is laid out with one dot for each of those stones.
- Only tested: that the dots of one heap don't hide each other, that heaps in a bunch are edged in their cabins' colors, and that each of the four cabins is drawn with those dots, sagging by that much, on a cable that passes through its grip.

**Spilled hail really falls, and weighs on whatever catches it.**
- Proved, of every tick: each stone that has left a cloud is counted on a roof, in the air or on the ground. A stone that's rocked off a roof goes into the air. Each stone in the air goes down, and stops only at a roof, a tank, the band, the pitch or the street. If it goes from above a roof with room to straight below it, then it's caught, by that roof or by another in its way. But a cabin never catches its own spill. None falls through a tank, the band or the pitch.
- Proved, of every tick: a spill that lands on another cabin is reported as an event. One that a tank, the band or the pitch stops is reported just when it came from above, and no other such landing is. For that, each stone is proved to remember the last top that it passed over. Its whole flight, and where that top is drawn, are only tested.
- Proved, of every tick: a heap is as large as it was, less what it spilled, plus what it caught. The one exception is a stone that the wind blows in, as described below, and never onto a cabin that's tilted or spilling.
- Proved of the one function that lands a stone, but not of a whole tick: if it reaches two roofs at once, the higher one catches it.
- Only tested: that rocking does spill a heap, and from which edge of the roof, that falling stones are drawn where they are and keep their color, and that the events are announced and counted.

**There's enough hail before each low passage.**
- Proved: each low passage has a storm before it, with no tank, band or match in between. A cabin that enters the thick of it steady and at lingering speed, lingers or stops all through it and doesn't lean, is heavy enough to miss the crossing, whatever the rivals do. If a tank stands under that crossing, the same cabin may be too heavy for it. An empty cabin clears every tank, band and match.
- Proved: some load is always worked out as safe for what's ahead, and a cabin that carries such a load is touching nothing.
- Only tested: that a cabin is steady (within about four degrees of upright) half a second after you stop rocking, that the cloud is shaded where the storm is thick, and that the gauge shows the safe loads.
- Only tested, on generated legs: that there's still enough hail under a rival if you arrive at full speed and brake in the thick. And with no rival near, that doing as the gauge says, and lingering while you rock, gets you through without a bump. That includes passing between a crossing and a tank, and shedding a full roof in time.

**The gauge's advice can be followed.**
- Proved: it says to hurry just when your load is safe, and to rock just when you're too heavy. Once it says to linger and rock, it doesn't go back to plain rocking on the next tick, however much you've slowed, unless you've reached the obstacle.
- Only tested, on generated legs: with no rival near, a player who does as it says, up to a quarter of a second late, never hits a tank, band or match that stands by itself. Whether there's time to shed without lingering is only tested too.
- It doesn't foresee what a rival tips on you later, so a spill at the last moment can still sink you into something.

**A bump costs only time and a little dignity.**
- Proved, of every tick: a cabin is bumped exactly when it starts the tick touching an obstacle that hasn't bumped it before. That stops it for two seconds and adds one to its count, and takes no hail and no ground from anyone. Otherwise, a cabin that's still racing either gets nearer the end of those two seconds or, unless its driver is holding Stop, moves forward, and it has arrived once it reaches the finish.
- Only tested: that each bump is reported once, and that each kind of obstacle, and every one on Match Day, is drawn about as wide and as high as it bumps. Over each cabin's length, a crossing comes within eight pixels of that height, and anything else within twenty.

**A stop isn't a bump, and ends when you let go.**
- Proved, of every tick: a racing cabin whose driver holds Stop brakes at the usual rate, and once at rest stays where it is. Without Stop, it moves in that very tick, unless it's standing after a bump. Stop never adds to its bumps, and a bump's two seconds run out regardless. What's proved here about hail, bumps and delays covers a cabin at rest too.
- Proved: the held keys and pads ask for a stop just when one of them is Stop, and no rival ever asks for one.
- Only tested: that Space and the pad hold Stop, that the pad lights up, and that waiting in a storm fills the roof. That a race with no stop is the same as before is tested by three recorded races.

**A cabin is delayed just when eight stones that count have fallen on it from one roof.**
- Proved, of every tick: the stones that count are just the spills that a roof really caught in the last 60 ticks, less those that the rules above leave out. A cabin is given a delay exactly when eight of them came from one cabin. It goes on record against that cabin, or the first of them in a tie, and is reported as an event.
- Proved: two delays of one cabin are always more than five seconds apart, so it gets its three seconds of respite. The record never loses a delay or holds one twice, and the four drivers' counts add up to it.
- Only tested: that the results show those counts, the announcements, and the signs and tally marks.

**A delay costs only time.**
- Proved, of every tick: a racing cabin that isn't standing after a bump brakes or speeds up at the usual rates toward the pace that it's asked for. Only scraping, or the 120 ticks of a delay, hold it below that. Giving a delay changes nothing but the record of delays.
- All that's proved above about heaps, bumps and ground covers a delayed cabin too, so one that lingers still gets enough hail. Going slower does keep it longer under a cloud, or under a rival.

**The ring is an estimate.**
- Proved: there's none unless you have eight stones, or on a rival that's full, standing or delayed, or once either of you has arrived. While a least load is worked out for what's ahead, there's none unless you have 20 stones more than that.
- Only tested: that there is one with just those 20, that it picks the rival that an average stone would hit, that there's none for a stone that would land during a respite, and that it's drawn there without hiding a heap.

**Places go by who's ahead.**
- Proved, of every tick: a place or a time never changes once it's given, and of the cabins that cross the line together, the one that's furthest past it comes first.

It's also proved that a key that drives never pauses or restarts the race, and that a time is judged a new best just when it beats a saved one. The rest of the controls, the rivals, the announcements, the bare slate behind the words at the top, the room around the guide's words, the districts and altitudes, the fit of the menu, the pads and the results, what the results say and the saving of times are only tested. No test listens to the sound.

## Choices that the brief left open

- A roof holds 100 stones, and after that hail falls past it, even a rival's spill. A higher roof shelters a lower one.
- Shelter can't starve you. While you linger in the thick of a storm before a low passage, your share grows by one stone a beat (eight ticks), and if you spill below it, it drops to what you have left. If you're steady and short of your share, the wind blows a stone straight onto your roof, and that stone isn't drawn falling. An open roof catches three times as much, so this seldom happens.
- The gauge says "Linger and rock!" if rocking at your present speed, or at cruising speed if you're slower, wouldn't shed enough with 0.4 seconds to spare. It allows for any thick of the storm on the way. The words stay until you're light enough or have reached the obstacle.
- Each heap has a rim in its cabin's color. Where heaps overlap, yours is in front, then yellow, green and blue, and each covers the stones behind it.
- Spilled stones keep the color of the cabin that they came from. Tanks, roofs in the city and the pitch count as the ground.
- A spill is announced if it comes down on a tank's lid, the band's stage or the pitch. One that hits a tank's side or legs, or a wall, stops there unannounced.
- Storms stay put and never run out. A cabin can wait in one but can't reverse, so you can still leave a storm too light.
- A cabin counts as an upright box, from its floor up to where it grips the cable. All of that has to pass under a crossing, so one that's too high bumps when its nose reaches the pole.
- After a bump, a cabin stands for two seconds, and then scrapes along until it's past or at a safe height.
- The driving keys go by their place on the keyboard, and P and R by their letter. Where one key is both, as R is in Colemak, it drives.
- During a race, Space only stops the cabin, so it takes Enter to press Sound or Pause. If Space is still down as you cross the line, it presses nothing in the results.
- Your first time on a fixed route is "the time to beat". Only a faster one is "your best time yet".
- A dead heat goes to red, then yellow, green and blue.
- Each lean has its own ring, so there can be two. A ring goes by whether the stone would count when it lands, so it comes back just before a respite ends. A rival on which it wouldn't count still shelters one below. Since a roof holds 100, there's no ring at all before a crossing that takes more than 80.
- A tally is wiped when its cabin is bumped or delayed, or when either cabin arrives. Every heap is drawn in front of the rings, tallies and signs, so in a bunch one may cover part of them.
- Your bump's announcement has four seconds to be read. A delay in that time is announced afterward, as is the second of two in one tick. Delays between rivals aren't announced.
- Where they'd cover the guide's "over" or "under", a bump's noise moves up and a sign is let down on its strings.
- A rival that's off the screen is marked at that edge, in its color. The mark points at the height at which its roof would come into view.
- About the first 30% of every route is El Alto and the last 30% is the center, with the brick hillsides between. Every route drops from 4,100 meters to 3,600, and each pylon gives its altitude.
- You start at the back. The four cables change places at each pylon, so everyone has a turn on top.
- Rivals have your controls, but for Stop, and your top speed. They ease off when they're far ahead of you, and concentrate when they're behind.

## The code

In site/src, rules/ has the race and its claims, with no vars or views. What a whole tick promises is listed on `Race.step`, and spelled out in bump_claims.stet, delay_claims.stet, hail_claims.stet, finish_claims.stet and enough_hail.stet. picture/ draws a race on a canvas, and views/ has the markup. game.stet holds the state and the clock.

The page uses Stet's look, icons, dialog, shortcuts and data_table. It leaves out toasts, since an announcement replaces the last one beside the passenger, where toasts would stack up over the pads. The driving keys don't go through shortcuts, which hears a press but not a release.
