# Service Is Operating Normally

A cable car race over La Paz, drawn in chalk on slate. You can't steer, but it's hailing. Linger under a cloud and the hail on your roof sinks you beneath the laundry and the crossing lines. Rock the cabin and you rise over the water tanks and the football match, while what you spill sinks whoever is below.

| Hold | To |
|-|-|
| ↓ or S | linger |
| ↑ or W | hurry |
| Space | stop, for as long as you like |
| ← and →, or A and D | lean. One way aims a spill, and rocking between the two empties the roof |

The five pads on the screen do the same for a finger or a mouse. P or Escape pauses, and R starts again. The gauge shows your load in stones, with the loads that pass the next obstacle in green. There are three fixed routes, whose best times are kept in your browser, and one that's different every time.

Land eight stones on one rival within a second, and it suffers a minor delay. They can do the same to you.

It's written in Stet, whose pages are experimental, and has only been tried in Chromium.

    stet run --watch    # serves it at http://127.0.0.1:8080, with Node 22.15 or later
    stet test           # the page's tests need Chromium
    stet test --scripts # also resets the browser's graphics, with Python 3. slow/ has more of that
    stet prove
    stet release        # writes the site to site/dist

## Stops

- While you hold Stop, your cabin brakes at the usual rate until it's at rest, and stays there. That overrides linger and hurry, whichever you pressed last. It works anywhere on the route, and the clock keeps running.
- At rest, you can still lean and spill, and hail still sinks you. When you let go, you speed up as usual toward whatever pace you're holding.
- A stop isn't a bump. It costs no dignity, and it ends as soon as you let go. A bump's two seconds run out whether you hold Stop or not, and so do a delay's.
- Nor is a stop a shelter. A rival's stones count against you as usual, and if you rise or sink into an obstacle while at rest, it bumps you.
- A pause doesn't end a stop. Any driving key or pad that's down when you carry on is held, and letting go of one that you were holding doesn't end the pause.
- **Leaving the tab or the window lets go of everything,** Stop included, since the page can't know what you did there. It also pauses the race.
- Rivals never choose to stop, and the gauge never tells you to.

## Delays

- A cabin is delayed once it has caught eight stones spilled by one other cabin within 60 ticks, which is a second. Different cabins' stones don't add up, and the sky's never count. If two reach eight together, the one delay is credited to red, then yellow, green and blue.
- For the next two seconds, it brakes to half its cruising speed and can't go faster. It can still linger, stop and lean, and the delay keeps running out during a bump.
- No stone counts during a delay or the three seconds after it, and then every count starts from nothing. Nor does one count on a cabin that's standing after a bump, or once either cabin has arrived. Such stones still land and weigh.
- While you carry 22 stones or more, a red ring marks the rival that a tip would land on and count against, and its arrow shows which way to lean. With fewer, one held lean doesn't spill eight. **The ring is an estimate.** It follows one average stone, as if everyone kept their speed and height. Real stones scatter, and a roof takes a moment to tilt.
- While the gauge asks for a least load, as in "at least 50" or "50 to 72", there's no ring unless you carry at least 20 stones more than that. A tip with no ring counts like any other.
- Your stones that count against a rival show as tally marks beside it. A delayed cabin wears a "Minor delay" sign in the giver's color, and yours shows the seconds left.
- A delay that you cause or suffer is announced at once, unless your own bump is being announced, and then it follows that. The results give each driver's "Delays caused".

## The rules that it keeps

The proofs cover every course that can be built, and any controls for any cabin. A tick is one step of the race, and there are 60 in a second. The proofs leave out three things:
- They don't show that the code never panics or hangs.
- They stop at the rules. That your keys and pads reach your cabin, and that the page shows what the rules worked out, are only tested. The canvas is tested by reading pixels from some frames of the fixed routes. Your cabin and heap, and the marks at the edges, are read on a phone either way up and on larger screens, and the rest only at a desktop's size.
- Where they speak of a safe load or a least load, they mean the one that's worked out for the gauge. It's proved safe for the place where your cabin is now. That the gauge gives the right loads ahead of time, for the obstacle that comes next, is only tested.

**The sag matches the visible heap.**
- Proved: each stone on a roof lowers its cabin by the same distance, and the heap is laid out with one dot for each stone.
- Only tested: that each of the four cabins is drawn with those dots and that sag, on a cable that passes through its grip. Also that the dots of one heap don't hide each other, and that heaps in a bunch are edged in their cabins' colors.

**Spilled hail really falls, and weighs on whatever catches it.**
- Proved: no stone is lost. Each one that has left a cloud is on a roof, in the air or on the ground, and one that's rocked off a roof goes into the air.
- Proved: a stone in the air goes down in every tick, and stops only at a roof, a tank, the band, the pitch or the street. It never falls through a tank, the band, the pitch or a roof that has room, except that a cabin never catches its own spill.
- Proved: a heap changes only by what it spills and what it catches. The one exception is a stone that the wind blows in, as described below, and never onto a cabin that's tilted or spilling.
- Proved: the race reports every spill that lands on another cabin. It reports one that stops at a tank, the band or the pitch just when that stone came from above, going by the last top that it passed over. That this is right over a stone's whole flight, and where that top is drawn, are only tested.
- Proved of the code that lands one stone, but not of a whole tick: if a stone reaches two roofs at once, the higher one catches it.
- Only tested: that rocking does spill a heap, and from which edge of the roof, that falling stones are drawn where they are and keep their color, and that the reported spills are announced and counted.

**There's enough hail before each low passage.**
- Proved: each crossing has a storm before it, with no tank, band or match in between.
- Proved: you'll be heavy enough to miss the crossing, whatever the rivals do, if you enter the thick of that storm steady and at lingering speed, linger or stop all through it, and don't lean until you're past the crossing. But if a tank stands under the crossing, you may then be too heavy for the tank.
- Proved: some load is always safe, and an empty cabin clears every tank, band and match.
- Only tested: that a cabin is steady (within about four degrees of upright) half a second after you stop rocking, and that the cloud is shaded where the storm is thick.
- Only tested, on generated courses: that there's still enough hail under a rival if you arrive at full speed and brake in the thick.

**The gauge's advice can be followed.**
- Proved: it says to hurry just when your load is safe, and to rock just when you're too heavy. Slowing down doesn't turn "Linger and rock!" back into plain rocking before you reach the obstacle.
- Only tested, on generated courses with no rival near: if you do as it says at once, and linger while you rock, you get through without a bump. That includes passing between a crossing and a tank, and shedding a full roof in time.
- Only tested, in the same way: if you do as it says up to a quarter of a second late, you never hit a tank, band or match that stands by itself. Whether there's time to shed without lingering is only tested too.
- It can fail you. Where a tank stands under a crossing, a quarter of a second is enough to rock off too much and hit the crossing. Nor does it foresee what a rival tips on you, so a spill at the last moment can still sink you into something.

**A bump costs only time and a little dignity.**
- Proved: a cabin is bumped exactly when it starts a tick touching an obstacle that hasn't bumped it before. That stops it for two seconds and adds one to its bumps. It takes no hail from anyone, and moves nobody back.
- Proved: at all other times, a racing cabin moves forward unless its driver is holding Stop, and it has arrived once it reaches the finish.
- Only tested: that each bump is reported once, and that each kind of obstacle, and every one on Match Day, is drawn about as wide and as high as it bumps. Over each cabin's length, a crossing comes within eight pixels of that height, and anything else within twenty.

**A stop isn't a bump, and ends when you let go.**
- Proved: while a racing cabin is told to stop, it brakes at the usual rate and then stays where it is. It moves in the first tick that it isn't told to, unless it's standing after a bump.
- Proved: stopping isn't counted as a bump, and a bump's two seconds run out regardless. The rules about hail, bumps and delays cover a cabin at rest too, so it's still bumped if it rises or sinks into something.
- Proved: Stop overrides linger and hurry, and no rival ever asks for a stop.
- Only tested: that pressing Space or the pad starts a stop and letting go ends it, that the pad lights up, and that waiting in a storm fills the roof. Three recorded races test that a race with no stop plays as it did before there were stops.
- Only tested, on random mixes of keys, a finger, the mouse and pauses: that a stopped cabin stays at rest for as long as you hold Stop and stay on the page.

**Eight stones from one roof within a second delay a cabin.**
- Proved: the stones that count are just the spills that a roof really caught in the last second, less those that "Delays" leaves out above. A bump wipes the count against the bumped cabin.
- Proved: a cabin is delayed exactly when eight of those stones came from one cabin. The race reports the delay and credits it to that cabin, or in a tie to the first of red, yellow, green and blue.
- Proved: two delays of one cabin are always more than five seconds apart, so it gets its three seconds of respite. No delay is forgotten or counted twice, and the four drivers' counts add up to all the delays.
- Only tested: that the results show those counts, the announcements, and the signs and tally marks.

**A delay costs only time.**
- Proved: unless it's standing after a bump, a racing cabin brakes or speeds up at the usual rates toward the pace that it's asked for. Only scraping, or the two seconds of a delay, hold it below that. A delay takes no hail, ground or dignity from anyone.
- The rules about hail and bumps cover a delayed cabin too, so one that lingers still gets enough hail. Going slower does keep it longer under a cloud, or under a rival.

**The ring is an estimate.**
- Proved: there's no ring unless you carry 22 stones, and 20 more than any least load that the gauge asks for. There's never one on a rival that's full, standing after a bump or delayed, or once either of you has arrived.
- Proved: with any load that has a ring, a cabin that hasn't been rocked yet spills at least eight stones in a second's lean, either way. That this holds once it's upright and still after rocking is only tested. Neither says that all eight land.
- Only tested: that a ring does appear, with just those stones, on the rival that an average stone would hit. Also that there's none for a stone that would land during a respite, and that it's drawn without hiding a heap.
- The 20 spare stones are no guarantee. If you go on tipping after the ring has gone, you can still end up too light.

**Places go by who's ahead.**
- Proved: the order of arrival and the finishing times never change once they're recorded. Of the cabins that cross the line in one tick, the one that's furthest past it is recorded first.
- Only tested: that the places and times shown come from that record, and that cabins still racing are placed by distance.

**The picture comes back after the browser resets its graphics.**
- Only tested: that three frames later, every canvas has just the pixels that it had, on every screen, with the race where it was. That's on an unaccelerated canvas and on an emulated GPU, but not on a real graphics card.
- It's drawn afresh, which takes about as long as when the page opens. No test times that. By hand, it took about half a second unaccelerated, and ten seconds on the emulated GPU, which needs three to recover even if nothing is repainted.

It's also proved that while you're driving, a key that drives never pauses or restarts the race, and that a time is judged a new best just when it beats the time that it's compared with. Finding and saving your best times, and saying when that fails, are only tested. So are the rest of the controls, the results' first second, the rivals, the announcements, the bare slate behind the words at the top, the room around the guide's words, the districts and altitudes, the fit of the menu, the pads and the results, and what the results say. No test listens to the sound.

## Choices that the brief left open

- A roof holds 100 stones, and after that hail falls past it, even a rival's spill. A higher roof shelters a lower one.
- Shelter can't starve you. While you linger in the thick of a storm before a low passage, your share grows by one stone a beat (eight ticks), and if you spill below it, it drops to what you have left. If you're steady and short of your share, the wind blows a stone straight onto your roof, and that stone isn't drawn falling. An open roof catches three times as much, so this seldom happens.
- The gauge says "Linger and rock!" if rocking at your present speed, or at cruising speed if you're slower, wouldn't shed enough with 0.4 seconds to spare. It allows for any thick of the storm on the way. The words stay until you're light enough or have reached the obstacle.
- Each heap has a rim in its cabin's color. Where heaps overlap, yours is in front, then yellow, green and blue, and each covers the stones behind it.
- Spilled stones keep the color of the cabin that they came from. Tanks, roofs in the city and the pitch count as the ground.
- A spill is announced if it comes down on a tank's lid, the band's stage or the pitch. One that hits a tank's side or legs, or a wall, stops there unannounced.
- Storms stay put and never run out. A cabin can wait in one but can't reverse, so you can still leave a storm too light.
- A cabin counts as an upright box, from its floor up to where it grips the cable. All of that has to pass under a crossing, so one that's too high bumps when its nose reaches the pole.
- After a bump, a cabin stands for two seconds, and then scrapes along until it's past or at a safe height.
- The driving keys go by their place on the keyboard, and P and R by their letter. Where one key is both, as R is in Colemak, it drives.
- A key that's held stays held when you start again, by R or from a pause. Arriving, or going back to the menu, lets go of everything.
- During a race, Space only stops the cabin, so it takes Enter to press Sound or Pause.
- A tap, a click or a press of Space presses nothing in the results if it begins before they've been open for a second, however late it ends. Nor does it move the focus. Enter and Escape work at once.
- Your first time on a fixed route is "the time to beat". Only a faster one is "your best time yet".
- If a run sets a time and the browser won't save it, the results say so in chalk. That time still stands as your best until the page is reloaded, so a run that doesn't beat it has nothing to save, and says nothing. The next save that works includes it. If the choice of sound can't be saved, it lasts as long, and nothing is said.
- A dead heat goes to red, then yellow, green and blue.
- Each lean has its own ring, so there can be two. A ring goes by whether the stone would count when it lands, so it comes back just before a respite ends. A rival on which it wouldn't count still shelters one below. Since a roof holds 100, there's no ring at all before a crossing that takes more than 80.
- A tally is wiped when its cabin is bumped or delayed, or when either cabin arrives. Every heap is drawn in front of the rings, tallies and signs, so in a bunch one may cover part of them.
- Your bump's announcement has four seconds to be read. A delay in that time is announced afterward, as is the second of two in one tick. Delays between rivals aren't announced.
- Where they'd cover the guide's "over" or "under", a bump's noise moves up and a sign is let down on its strings.
- A rival that's off the screen is marked at that edge, in its color. The mark points at the height at which its roof would come into view.
- About the first 30% of every route is El Alto and the last 30% is the center, with the brick hillsides between. Every route drops from 4,100 meters to 3,600, and each pylon gives its altitude.
- You start at the back. The four cables change places at each pylon, so everyone has a turn on top.
- Rivals have your controls, but for Stop, and your top speed. They ease off when they're far ahead of you, and concentrate when they're behind.

## The code

In site/src, rules/ has the race and its claims, with no vars or views. What a whole tick promises is listed on `Race.step`, and spelled out in bump_claims.stet, delay_claims.stet, hail_claims.stet, finish_claims.stet and enough_hail.stet. picture/ draws a race on a canvas, and views/ has the markup. game.stet holds the state and the clock.

The page uses Stet's look, icons, dialog, shortcuts and data_table. It leaves out toasts, since an announcement replaces the last one beside the passenger, where toasts would stack up over the pads. The driving keys don't go through shortcuts, which hears a press but not a release.
