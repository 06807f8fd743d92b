# Reviews

## 2027-01-08, at e7027b0

One bug, a small one, and four things for the owner to decide.

### What was tried

- The built page in Chromium, with keys, a mouse and touch: whole races on all four routes at 640x360, 568x320 and 390x800, with the panels measured in every frame and the results at the end. Also the ticket's long wait and its stop in the storm, pausing and restarting twice over and during the countdown, Space held across the line, a slower second time, a reload, and storage that's full.
- The rules alone: 120 races (1.2 million ticks) of random controls with stops, checking the proved rules on sag, bumps, stops, rings and the order of arrival. None broke, and nothing panicked.
- Scripted players who obey the gauge, or the gauge and the ring, up to a third of a second late, in about 1,000 races on the fixed routes.

### Bugs

**1. After a pause, a stopped cabin drives off although Space is still held.**
- Input: the ticket's case 5. On The Morning Commute, fill the roof, and hold Space until the cabin is at rest just short of the first water tank. Keep Space down, press P, and press P again. A keyboard repeats only its latest key, so Space sends nothing more.
- Right answer: the cabin stays at rest, with its dignity intact. README.md says "While you hold Stop, your cabin brakes at the usual rate until it's at rest, and stays there", and the ticket adds "for as long as I like". Neither excepts a pause.
- What it did: the Stop pad went dark, and the cabin set off and hit the tank within 0.6 seconds, for "Dignity creased". Space was never let go. The test "a pause stops the clock, and lets go of the keys" covers only a key that really is let go during the pause.

### For the owner to decide

1. **Obeying the gauge a quarter of a second late can hit a crossing that has a tank under it.** README.md's promise to a late player leaves this case out. On Gran Poder with no rival near, at "54 to 75", the gauge says to rock at 76 stones and "Just right" at 75. The player's rocking runs on to 53, past the storm, and they hit the wires. Of 80 such crossings, that player hit none when a sixth of a second late, 16 at a quarter, and 50 at a third. Against the usual rivals it was 2, 2 and 6.
2. **The ring's 20 spare stones aren't always enough for a late player.** One who obeys both the gauge and the ring a quarter of a second late hit 12 of 180 crossings with no tank under them, against none when ignoring the ring or reacting at once. For example, it reached Gran Poder's last wires with 76 stones for "at least 78".
3. **On a phone held sideways, a tap meant for a pad can skip the results.** At 640x360, "Next: Match Day" opens over the upper part of "Lean forward". A tap there just after the line started the next race at once. A finger that was already down pressed nothing, and a best time is saved either way.
4. **While one finger holds a pad, a second finger can't press Pause.** So on a phone you have to let go of Stop in order to pause.
