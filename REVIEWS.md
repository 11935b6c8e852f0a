# Reviews

## 2027-01-08, at 0a07fb7

Three bugs, all in things that are only tested. No proved rule was seen to fail, and nothing panicked.

Each case starts on a fresh page at 1100 by 720, and was seen in the built site in Chromium. A place is in cell widths from the middle of the canvas, with y up. The rates come from running the same modules in a throwaway program, with no browser.

### Bugs

**1. After the lesson's second line, the gauge's advice can go on for dozens of presses without making a mug.**

- Input: hold Swell at size 9 at (0, 0) for 2 seconds, as "Try to close the hole" says to. Switch Coffee on. Then keep doing what the gauge says: hold Swell at size 9 at the cross for 2 seconds, or turn the lump if it asks.
- Right answer: the advice leads to a body, a dent and a mug. README.md offers it for any handmade lump, and says that the worst needed Swell a dozen times.
- What it did: after 40 steps it still hadn't got to "From above", in both of two runs. It goes on saying "Hold Swell at size 9 on one side", while the holds can bring "It won't close". The same happened when the first hold was at the starting size of 4, for 3 seconds or for 5.
- How often: the count varies a lot with the length of each hold. Of 24 first holds (sizes 4 to 9, for 1, 2, 3 or 5 seconds), all needed Swell three times or more, 16 needed it more than a dozen times, and 8 had no mug after 40 steps. Pressing Center first didn't help, in the two that were tried.

**2. After failing to make a ball, the page can turn to a view that shows a perfect ball with no tunnel.**

- Input: press the right arrow 9 times. With Push at size 9, press at (7, 0), move straight to (-12, 0), hold for 2 seconds and let go. Press "A ball", and touch nothing.
- Right answer: the view looks along the tunnel, and the background shows through it. README.md says so under "When the page turns the view". None of its limits applies, since the lump is one thick piece with one tunnel and no cavity.
- What it did: it ends on a smooth, round ball with no hole or dimple in sight, over "No kneading can do that. A ball has 0 tunnels, and this has 1 tunnel." So the picture contradicts the lesson. X-ray shows a bent tunnel with both mouths round the back. A second "A ball" brings it into sight.
- Another input: "From above", Pull at size 7 from (0, 0) to (1, 12) and held for 2 seconds, Swell at size 9 at (-7, 0) for 3 seconds, and "A ball". That leaves a pit, but nothing to see through.
- How often: 2 of 300 doughnuts and mugs after one or two moves, and 1 of 40 after up to eight.

**3. The three steps aren't enough for the fresh doughnut once the view has been turned.**

- Input: "Make your own", the left arrow 6 times, and then what the gauge says, with each press exactly on the cross.
- Right answer: one Swell, "From above" and one Dent make a mug. README.md says "From the doughnut, the three steps are enough if each press is within about ½ a cell width of the cross", and only allows more Swells for a lump that was kneaded first.
- What it did: it asked for Swell four times before moving on. It did end in a mug. So did 5 and 13 presses of the left arrow, with four Swells each.
- How often: 6 of the 43 views from 21 presses left to 21 right needed Swell 3 to 7 times.

### For the owner to decide

- **The page gets stuck on its way to a ball more often than README.md's "1 in 60" suggests.** After up to three straight cuts, it was stuck on 8 of the 76 lumps that had a ball's counts, with or without Center. One cut is enough: Punch at size 4 from (-1, -6) to (14, 8) on the doughnut, and "A ball". That leaves what looks like a handle beside "0 tunnels", and asking again doesn't help.
- **A reload loses the lump and all the ticks,** with no warning, as README.md says.
- **A double click with Punch says that nothing changed.** At size 2 at (7, 0), the tunnels go from 1 to 2, but the caption ends as "The pieces, tunnels and cavities came out the same", since that's true of the second click.
- **With no clay at all, "A ball" ticks "See it fail to become a ball".**
- **Small screens.** At 320 by 568, Center touches the ready-made mug's rim, which is well inside the room. At 780 by 390, the gauge covers the lower half of the clay until the page is scrolled.

### What was tried, and held

- 5,760 random orders of every kind, with a fresh count after each spell of kneading, and the gauge and a picture each time. After each Center, the counts and the coffee were the same, a second press changed nothing, and one Undo took the slide back.
- In Chromium: Center on a ball at the wall and on a handmade mug, all seven lines of the lesson, 50 steps of Undo and of Redo, and getting a handmade mug back after starting again.
- Escape in a move and in the dialog, letting go outside the canvas, the slider with its number and keys, early and late second fingers, a canceled touch, and ten sizes of window.
- No clay, a crumb of 12 cells, and a room that was glued nearly full, with 31,137. On that, Center and each look took about ½ a second or less, and "A ball" took 6 seconds.
- "A mug", "A doughnut" and "A ball" on 60 lumps that had been kneaded at random and centered. Each was reached whenever the counts allowed.
