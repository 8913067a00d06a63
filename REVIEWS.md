# Reviews

## 2027-01-08, of 1b95ed7
Places are in meters east and south of the loft.

### Bugs, worst first
**1. A thing that's nudged and then removed leaves its ghost where no bird ever met it, with the wrong count, flock or fate.**

Open the page, turn off "Let the land change by itself", run at 8×, and pause as season 6 begins. With the focus on their names, press Up three times on tower 1, Right three times on lake 2, and Down three times on tower 3. That's 750 m each. Remove all three, still paused, and then run to season 13.

No bird flew a stroke between the nudges and the removal. README.md puts a ghost "where it stood before if no bird has caught up", so the notebook should read as it does without the nudges. The birds fly the same either way.

| | Right, as without the nudges | What the page said |
|-|-|-|
| Tower 1, as it goes | Ashby's tower, 594 birds | Foxley's tower, 103 birds |
| Lake 2, as it goes | Coldwell's lake, 394 birds | Coldwell's lake, 121 birds |
| Tower 3, in season 13 | Tradition, and 287 bend for it | Straightened. "The bend outlasted it by 6 seasons." |

Without the page, that's `World(1)`, 720 ticks, `move` and `remove`. I nudged each opening tower and lake by 500 and 750 m in four directions, and 31 of the 32 ghosts were on the nudged spot.

**2. On a phone, the toolbar hides one of the opening towers and its Remove button.**

Open the page with a touch screen at 390 × 664, and try to press × on Elmstead's tower, as the notebook says to. The tower should be in view, and the press should remove it. But the toolbar takes two rows and lies across the map. The tower and all of its button are under it, so the press lands on Pause. The button is wholly covered at 360 × 640 and 667 × 375 too. At 390 × 800, the tests' own phone, the toolbar covers nearly half of it, and all of the names Foxley and Elmstead. At 412 × 780 it covers none of these.

**3. On a small phone, a toast covers a flock's name.**

Open the page with a touch screen at 375 × 553, don't zoom, and wait for season 5's toast about the storm. README.md says that toasts are clear of the flocks' names. This one covers all of "Coldwell", and part of "Birchover". At 320 × 520 it covers "Coldwell" too. With the phone on its side, at 667 × 375, it misses the names, but it's 76 px wide and 171 high, and hangs down to the loft with a word on each line.

### For the owner to decide
- **Should one fog on a lake's ghost wipe out its tradition?** "How it works" suggests laying fog over a tradition so that it can't be passed on, but fog on the ring makes it last longer. In the first countryside, with the land's own changes off, I removed Dunmere's lake as season 6 began, and put fog at (4300, 500) as season 13 began. In season 33 it had 191 followers, against 89 with no fog. It was still a tradition in season 73, where with no fog it had faded by season 53. Two other countrysides went the same way. Two fogs, one on each side of the ring, do shorten it.
- **Has a thing "stood for half a season" if it never stopped moving?** In season 6, at 8×, I put a tower at (2400, 2700), and at once dragged it steadily to (3100, -4200) in four seconds. That left a ghost, "Elmstead's tower", with 106 followers. So did 7 of 30 such drags at random. Birds may really have turned for it as it passed.
- **Should a press pick a bird while you look back by the slider?** No bird is drawn then, but a press on Dunmere's lines swapped the bird that I was following for one that I couldn't see. There's no way to find the first again by name. With a line open, a press picks nothing.

### What I tried, and found sound
- **The three rules, in the page's own build.** A copy with a check on each frame ran to season 22, with birds carried at random. It found no fault in the pairs, or in 22,497 new routes.
- **Full-size worlds.** One was left alone for 150 seasons. Six had about 50 seasons of random adding, moving, removing and carrying, with the sliders at their ends. Eight had 16 fogs, or fogs and lakes. None panicked, and each ended with routes for over three quarters of every flock.
- **Water.** On some 60 maps with a tower in or beside a lone lake, no flight that began on land crossed the water, and all got home, carried or not.
- **Ghosts.** I tried things at random spots, on the loft and on a release site, dragged away and back, put back on a tradition, two on one spot, and lakes in nobody's way.
- **The page, on a software GPU.** I carried a bird twice, and to the loft, opened one line over another, chose rows that are no longer kept, declined and agreed to a new countryside with a line open, and took 150 random steps.

I didn't try a real GPU or a real phone.

## 2027-01-09, of 8d2012d
The code is the same as for the review above, so its bugs still stand. This one looked elsewhere, and found two small ones.

### Bugs, worst first
**1. The news of a fallen tower names the wrong flock.**

Open the page, press 8×, and touch nothing until season 33, when the tower at (-3971, -2281) falls. The toast should name Birchover, as the notebook does with "Birchover's tower". Of the 425 birds that bend for it, 372 are Birchover's, and the rest are Ashby's.

The toast says "A storm has toppled the tower on the way from Ashby." But the tower that Ashby's stream flies by, at (-4443, 516), is still standing. So the news points at the wrong tower, and no card in the notebook matches it. The first countryside is always the same, so this comes on any visit that's left alone that long. The toast and the notebook also disagree in season 57 of `World(3)`.

**2. A new countryside can begin frozen, if it's started while the GPU is away.**

Remove lake 5 in season 6, and take the GPU away with `tab.lose_gpu(missing_for: 5s)`. Before it's back, press "Trace a follower", which seems to do nothing, and then "New countryside" and "Start again".

The new world should run once the GPU returns. But 30 seconds later it's still in season 1, with 1× lit and Pause off. The things have no buttons, and the notebook says "Time is stopped", though no line is shown and there's nothing to close. Escape frees it, and nothing is lost.

### For the owner to decide
The first two start from the first countryside, with the land's own changes off. I moved tower 3 by four presses of an arrow as season 6 began, and ran to season 16. Both follow README.md's rules.

- **Is a bend pointless while its birds fly to the same tower, 1 km on?** After Right, the tower stands at (2200, 3500), and the page lists its old spot as a tradition: "No living bird saw it, yet 191 bend for it." In a run without the page, all 166 followers that had routes had the standing tower on their lists. Removing that tower, which 385 birds remembered, left no ghost.
- **Should a tower that's moved along a flock's bend lose that flock?** After Up, it stands at (1200, 2500). In a run without the page, 388 of Elmstead's birds and 20 of Dunmere's remembered it. On the page, removing it gave "Dunmere's tower", with 63 birds. Elmstead's old bend passed near that spot anyway, and has by then been called straightened. If the tower stands there from the start, it leaves "Elmstead's tower", with 434.
- **Should a finger be able to drag a thing by its ×?** At 390 × 800, a lake is 44 px across, and its × covers much of its lower half. A drag from 12 px below its middle does nothing, and a tap there removes it, with no undo.
- **Should a pinch put a carried bird down?** An upright phone has no zoom buttons. After "Carry it", I pinched to find the spot. The first finger put the bird down, and the map didn't zoom.

### What I tried, and found sound
- **A page that's left open.** It ran to season 122 without a panic. Its memory stayed between 53 and 61 MB from season 26 on.
- **Narrow gaps.** I tried 18 walls of six lakes, each with a gap of 330 to 500 m, on or off the flock's straight way. After ten seasons, none of that flock's routes crossed the water.
- **Carrying behind water.** I made 1,724 carries to a grid of dry spots, with the opening lakes, a wall of three, or three round the loft. Every bird got home dry.
- **Ghosts and time.** I tried lakes that stood for half a season to two, against the same world without them, and things that were put back on their own traditions for a while. I also removed the opening things during season 1. One that goes before its flock first gets home leaves no ghost, even after half a season.
- **Dialogs and keys.** Escape in a dialog leaves an open line or a waiting carry as it was. The shortcuts do nothing behind a dialog, and work from a slider or the switch.
- **The pointer and the screen.** I let go of a drag over the notebook, pinched in and out, carried a bird on a map that was zoomed and slid at twice the pixel density, and lost the GPU with a line open.

I didn't try a real GPU or a real phone either, and didn't go over what README.md calls proved.
