# Service Is Operating Normally

A cable car race over La Paz, drawn in chalk on slate. You can't steer, but it's hailing. Linger under a cloud and the hail on your roof sinks you beneath the laundry and the crossing lines. Rock the cabin and you rise over the water tanks and the football match, while what you spill sinks whoever is below.

| Hold | To |
|-|-|
| ↓ or S | linger |
| ↑ or W | hurry |
| ← and →, or A and D | lean. One way aims a spill, and rocking between the two empties the roof |

The four pads on the screen do the same for a finger or a mouse. P or Escape pauses, and R starts again. The gauge shows your load in stones, with the loads that pass the next obstacle in green. There are three fixed routes, whose best times are kept in your browser, and one that's different every time.

It's written in Stet, whose pages are experimental, and has only been tried in Chromium.

    stet run --watch    # serves it at http://127.0.0.1:8080, with Node 22.15 or later
    stet test           # the page's tests need Chromium
    stet prove
    stet release        # writes the site to site/dist

## The rules that it keeps

The proofs are about calls that return. They don't show that the code never panics.

**The sag matches the visible heap.**
- Proved: a cabin hangs below its empty cable by the same distance for each stone on its roof, and the picture is given one dot for each of those stones.
- Only tested: that the dots don't hide each other, and that the canvas really shows them and the sag. One test counts them from the pixels.

**Spilled hail really falls, and weighs on whatever catches it.**
- Proved: every stone that has left a cloud is counted on a roof, in the air or on the ground. A stone that's rocked off a roof goes into the air, and goes down each time it's moved. If a roof with room is in its way, exactly one such cabin gains it and sinks, and no other changes.
- Only tested: what counts as in its way, that no stone slips through a roof between ticks, and that the race moves each stone and tries it on the roofs before it's counted as on the ground.

**There's enough hail before each low passage.**
- Proved, for every course that can be built: each low passage has a storm before it, with no tank, band or match in between. Every beat of the storm drops a stone toward any cabin in the thick of it, and the thick is so wide that one stone a beat, at lingering speed, takes an empty cabin under the passage on any cable. An empty cabin clears every other obstacle. A load that's worked out as safe for an obstacle doesn't touch it.
- Only tested: that the race sets those stones falling and enough of them land on your roof with rivals in the way, which is played out on generated courses, and that the gauge shows the safe loads.

**A bump costs only time and a little dignity.**
- Proved: a bump stops the cabin for a moment and adds one to its count, and changes nothing else about it. Driving into anything takes no hail and no ground from anyone. On each tick of travel, a cabin either moves forward or gets nearer the end of that stop.
- Only tested: that each obstacle bumps a cabin at most once, and that someone who never leans still arrives.

The rivals, announcements, controls, results and saved times are only tested. No test listens to the sound.

## Choices that the brief left open

- A roof holds 100 stones, and after that hail falls past it. A higher roof shelters a lower one.
- Shelter can't starve you. While you linger in the thick of a storm before a low passage, you're sure of one stone for each beat (eight ticks) that you've lingered there, less what you spill. If your load falls behind that, the wind blows a stone straight onto your roof. An open roof catches three times as much, so this seldom happens.
- Spilled stones keep the color of the cabin that they came from. Tanks, roofs in the city and the pitch count as the ground.
- Storms stay put and never run out. A cabin can crawl but can't stop or reverse, so you can still leave a storm too light.
- The whole cabin has to pass under a crossing, up to where it grips the cable.
- After a bump, a cabin stands for a second, and then scrapes along until it's past or at a safe height.
- You start at the back. The four cables change places at each pylon, so everyone has a turn on top.
- Rivals have your controls and your top speed. They ease off when they're far ahead of you, and concentrate when they're behind.

## The code

In site/src, rules/ has the race and its claims, with no vars or views. picture/ draws a race on a canvas, and views/ has the markup. game.stet holds the state and the clock.

The page uses Stet's look, icons, dialog, shortcuts and data_table. It leaves out toasts, since an announcement replaces the last one beside the passenger, where toasts would stack up over the pads. The driving keys don't go through shortcuts, which hears a press but not a release.
