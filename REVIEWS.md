# Reviews

## 2027-01-09, of 63f49a5

Places are in meters from the lagoon's top left corner.

### Bugs, worst first

1. **On a phone, nudging a head by a meter destroys it.**
   - Input: a touch screen of 375 × 553, the first screen, and Lift. Put a finger on the large head
     at (22, 28), slide it to (23, 28) over a second, and let go.
   - Right: the head stands at (23, 28). The README says that a drag that starts on a head carries
     it, and the ticket asks for this because "a meter decides whether two halos join".
   - Seen: the head is taken away with no message, and Room left falls from 221 to 181. Nothing
     brings it back, and a new one looks different. A meter does the same at 360 × 560 and
     640 × 400, and so does 0.9 m at 390 × 664. The ticket's own nudge, of (1, 0.5) in case 2,
     destroys the head at 320 × 480 and 568 × 280, which the page's tests list as usual sizes.
2. **A pinch wipes out the shark's route if one finger moves before the other lands.**
   - Input: a touch screen of 640 × 400, and Plant. Draw a route. Then put a finger down on open
     water, move it 12 pixels, put down a second, pinch, and lift both.
   - Right: the view zooms and the route stays. The README says that the shark patrols it until you
     choose Roam or Away, and the same pinch is taken back when it has begun a ridge or a move.
   - Seen: the route is gone for good, and one dot is left where the first finger was. If the shark
     had been sent away, the same pinch turns Away off.
3. **Where heads stand close together, there are far more fish than places, for good.**
   - Input: the Open meadow, with the shark away. Plant 32 large heads 4.4 m apart, in 4 rows of 8
     from (4, 8), and set a boulder in the middle of each square of four.
   - Right: the README says that the number of fish follows the room for them. On the first screen
     it stays within 5% of it.
   - Seen: the tally showed 1,849 fish for 1,298 places after a minute, and 1,949 after a time-lapse.
     Over 20 minutes it stays about half as many again, as new fish keep arriving. It needs no rock:
     nine large heads 4 m apart, in a square from (24, 16), keep 384 to 433 fish for 356 places.

### For the owner to decide

- **Should a head grow in a pause?** Small, medium and large heads that are planted in one are all
  drawn the same tiny size until it ends. So a second tap seems to do nothing, and a fourth says
  "That head is fully grown."
- **Does a long move lose fish?** The README lets those in the open leave. A large head was moved
  20 m, and 40 seconds later only 4 of its 41 fish were still in the lagoon. Newcomers had taken
  their places.
- **Is the gold line close enough beside rock?** It's a smoothed curve, and in the Rock garden's star
  it leaves out 11 to 14% of the ground that a watched fish dares. The legend says that it's as far
  as the fish dares to go.
- **Should a boulder be set on top of another?** Two taps with Rock at one place set two that look
  like one, so the first tap with Lift seems to do nothing.
- **Should a change of tool count between a press and its drag?** Press on a head with Lift, press
  `1`, and then drag: the head moves, though Plant is on.

### What else was tried, and held

- The built page in Chromium, by mouse, touch and keys: a pan with the right button, a head let go
  over the toolbar or outside the window, and the keys while the help or the Reefs menu is open.
- 24 lagoons with 50 random changes each, to coral, rock and the shark. No change lost a fish, no
  hole overflowed, no fish was in rock or stayed stuck, and the grass always added up.
- Pens thickened from inside, and 6,600 pens filled by random taps. A fish was put outside its pen
  only where a boulder had filled the last of its own water, as the README allows.
- The lagoon of bug 3 keeps up at normal speed, with the Fear map on too. A time-lapse there falls
  to 6 frames a second. That's with the drawing skipped, since there was no real GPU to try.

## 2027-01-09, a second look, of 4d44da6

The code is the same as above, so those three bugs still stand. These are new, and each was seen in
the page in Chromium.

### Bugs, worst first

1. **After a choice from Reefs, the up and down arrows open that menu again, and do nothing else.**
   - Input: choose Open meadow from Reefs, as each of the ticket's cases begins. Press `T` to plant
     under the shark, `P`, `2`, and `D` to pick the head up. Then press up three times, and `D`.
   - Right: the head moves 3 m up. The README, the help and Lift's hint all say that the arrows
     carry it, and the ticket asks that the keys can.
   - Seen: the first up opens the Reefs menu, which takes the other keys too, and the head isn't
     moved. After Escape, the next up opens it again. Steering the shark up or down fails in the same
     way, though left works, and even when the choice was made with the mouse. A click on the lagoon
     ends it, but with Plant that plants a head.
2. **A right click or a pinch ends the route that the keys are drawing, and the next arrow wipes it
   out.**
   - Input: the first screen, and Plant. Press `P`, `D`, left four times, and down. Press and release
     the right button on the lagoon, as for a pan, or pinch with two fingers that land together.
     Then press down, and `D`.
   - Right: the route runs 12 m left and 6 m down, as it does without that touch. The README says
     that `D` ends a route, and that those gestures pan and zoom. A ridge that the keys are drawing
     does outlast the right click.
   - Seen: the route still shows after the pinch, with no sign that it has ended. The next arrow
     takes all of it away, for good. The right click loses it too. Unlike the first review's bug 2,
     this needs no finger to move early.
3. **A double click on a Reefs item, or on "Back to the lagoon", also taps the lagoon behind it.**
   - Input: a window of 1280 × 720, paused. With Lift, double-click Patch reefs in the Reefs menu.
     Or with Plant, double-click Open meadow, or the help's "Back to the lagoon".
   - Right: the same as one click, since the viewer aimed at no coral. A second click that lands on
     a toolbar button is already ignored.
   - Seen: Patch reefs comes with a head missing, and Room left is 203 where one click gives 223.
     The Open meadow comes with a head in it. Closing the help plants one, and the places in the
     holes go from 221 to 242.

### For the owner to decide

- **Should the memory of the shark pass through rock?** The README says that a fish remembers it
  only along a clear line, but all the fish share what any one saw. Lay a wall from (30, 0) to
  (30, 40), plant a large head at (25, 20), and have the shark patrol from (32, 26) to (32, 14).
  No fish on the left ever sees it. With a medium head at (40, 20) too, the cover at (27, 20) is over
  420 of 1,000 after two minutes, and without it 67. That takes about a quarter off a range there.
- **Should the shark keep to just the route that was drawn?** It closes any route whose ends are
  within 9 m, so it swims across the open end of a U that's 8.5 m wide. And only the last 350 m are
  kept, so seven sweeps across the lagoon lose the first. The README gives neither limit.
- **Should a head's holes all be inside the lagoon?** A large head that's planted in the bottom right
  corner has two of its nine holes over the edge. When its fish hid, 10 of the 41 were outside the
  lagoon, where no pan can show them. They all came back.

### What else was tried, and held

- The proved ledger in the page itself, over 1,800 random steps: keys, taps, drags with keys pressed
  during them, resizing, a hidden tab and a lost GPU. The tally always added up, Room left was never
  negative, and the browser reported no error.
- An hour of Patch reefs, Serpent and Necklace, with the shark roaming. The grass added up, and the
  fish stayed within 8% of the room for them.
- Fish that were made homeless beside a wall from edge to edge. None got round its end, and all left.
- Patrols of a line and a figure of eight, the help at 320 × 480, the menu at 568 × 280, and pictures
  of the Rock garden's map and of a watched fish, at night and on an upright phone.
