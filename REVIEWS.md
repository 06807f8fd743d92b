# Reviews

Since mended: both reviews' bugs, the first's question 3, and the second's questions 1 and 5. The owner has left the other questions as they are.

## 2027-01-08, at e7027b0

One bug, a small one, and four things for the owner to decide.

### What was tried

- The built page in Chromium, with keys, a mouse and touch: whole races on all four routes at 640x360, 568x320 and 390x800, with the panels measured in every frame and the results at the end. Also the ticket's long wait and its stop in the storm, pausing and restarting twice over and during the countdown, Space held across the line, a slower second time, a reload, and storage that's full.
- The rules alone: 120 races (1.2 million ticks) of random controls with stops, checking the proved rules on sag, bumps, stops, rings and the order of arrival. None broke, and nothing panicked.
- Scripted players who obey the gauge, or the gauge and the ring, up to a third of a second late, in about 1,000 races on the fixed routes.

### Bugs

**1. After a pause, a stopped cabin drives off although Space is still held.**
- Input: the ticket's case 5. On The Morning Commute, fill the roof, and hold Space until the cabin is at rest just short of the first water tank. Keep Space down, press P, and press P again. A keyboard repeats only its latest key, so Space sends nothing more.
- Right answer: the cabin stays at rest, with its dignity intact. README.md says "While you hold Stop, your cabin brakes at the usual rate until it's at rest, and stays there", and the ticket adds "for as long as I like". Neither excepts a pause.
- What it did: the Stop pad went dark, and the cabin set off and hit the tank within 0.6 seconds, for "Dignity creased". Space was never let go. The test "a pause stops the clock, and lets go of the keys" covers only a key that really is let go during the pause.

### For the owner to decide

1. **Obeying the gauge a quarter of a second late can hit a crossing that has a tank under it.** README.md's promise to a late player leaves this case out. On Gran Poder with no rival near, at "54 to 75", the gauge says to rock at 76 stones and "Just right" at 75. The player's rocking runs on to 53, past the storm, and they hit the wires. Of 80 such crossings, that player hit none when a sixth of a second late, 16 at a quarter, and 50 at a third. Against the usual rivals it was 2, 2 and 6.
2. **The ring's 20 spare stones aren't always enough for a late player.** One who obeys both the gauge and the ring a quarter of a second late hit 12 of 180 crossings with no tank under them, against none when ignoring the ring or reacting at once. For example, it reached Gran Poder's last wires with 76 stones for "at least 78".
3. **On a phone held sideways, a tap meant for a pad can skip the results.** At 640x360, "Next: Match Day" opens over the upper part of "Lean forward". A tap there just after the line started the next race at once. A finger that was already down pressed nothing, and a best time is saved either way.
4. **While one finger holds a pad, a second finger can't press Pause.** So on a phone you have to let go of Stop in order to pause.

## 2027-01-08, a second look, at 4556b1e

One more bug, and six things for the owner to decide. The code hasn't changed since the review above, so its findings still stand.

### What was tried

- The released page in Chromium, when the browser gets in its way: a graphics reset, leaving the page and coming back, two windows saving times, storage that's blocked or cut short, forced colors, large text, and turning a phone with a pad held.
- The menu, the race and the results in 27 more windows, from 320x480 to 5120x1300. Also where the keys go after each kind of click, and a key that repeats as a pause opens.
- A stop of eleven minutes in a storm, and 40 boardings, with memory staying near 4 MB. One race gave the same results at 10, 30 and 144 frames a second.
- The rules alone: 900 races on 300 unscheduled courses, following the bumps and announcements, and 637 tips at a ring with loads from 8 to 50. The rules' tests also pass as JavaScript (`stet test --js`).

### Bugs

**1. After the browser resets its graphics, the cabins are invisible until the page is reloaded.**
- Input: start The Morning Commute, pause, have the browser lose and restore its canvases, and carry on. That can happen to a player when a graphics driver restarts, or a phone takes back graphics memory. Here it was forced with DevTools' `Browser.crashGpuProcess`, in Chromium run with `--use-gl=angle --use-angle=swiftshader --enable-unsafe-swiftshader --enable-gpu --enable-gpu-rasterization --ignore-gpu-blocklist`. It wasn't tried on a real graphics card.
- Right answer: the picture comes back, since all three canvases on the page got `contextrestored`. SPEC.md says "The sag always matches the visible heap", with "Illimani smudged behind".
- What it did: there were no cabins, cables, hail, clouds, city or mountain, only a pylon and a scrap of the next obstacle. The clock and the gauge ran on, and the unseen cabin hit the laundry. There was no message. "Start again", choosing another route and resizing the window didn't bring the cabins back, and a reload did.
- Without those flags, so that the canvas isn't accelerated, the race is still drawn. But the city is gone until a reload, and Illimani until the window is resized.

### For the owner to decide

1. **With 8 to 20 stones, leaning toward the ring didn't delay anyone.** The menu says "lean toward the ring, and land eight stones", and the ring shows from eight. But one held lean spills only 5 stones of 8, and 7 of 20, however long it's held. With both cabins cruising, it caused no delay in 245 ringed positions at those loads, against 7 of 49 with 25 stones and 30 of 49 with 30. Rocking can do it from eight stones, but nothing tells the player so.
2. **Most of a careful player's spills on a tank, the band or the pitch go unannounced.** README.md says "A spill is announced if it comes down on a tank's lid, the band's stage or the pitch", with no exception. One that lands within four seconds of any other announcement is dropped, which a test shows is meant. For a player who obeys the gauge, 33 of 191 spills were announced. On Gran Poder, one on the pitch at 0:58.4 lost out to "This is not a race. We merely intend to arrive first."
3. **A rival's late spill, which README.md says the gauge can't foresee, is a common way to bump.** A player who obeys the gauge at once was bumped in 54 of 300 unscheduled races. All 59 bumps came within a second of a rival's stone. On Match Day, that player hits the band at 0:18.3, a quarter of a second after Don Fausto's spill is announced.
4. **In a small window that's nearly square, the gauge hides your cabin and heap.** At 412x430, about half of a phone's split screen, stop in The Morning Commute's third storm until you have 100 stones. Only the grip and the tip of the heap show above the gauge.
5. **If a time can't be saved, the warning covers the controls in the next race.** At 640x360 with storage blocked, finish and press "Ride again". "Your changes couldn't be saved on this device" was still over the gauge and the Stop pad 20 seconds later, and a finger on Stop did nothing. It has a Dismiss button, but the clock runs meanwhile.
6. **"Your best time yet!" can come with the same time as before.** With 3,067 ticks saved, the menu says "Best 0:51.1". Holding hurry all through The Morning Commute takes 3,066, which is praised, and is also shown as 0:51.1.
