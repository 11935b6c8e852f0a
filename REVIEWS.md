# Reviews

## 2027-01-08, at 0a07fb7

Three bugs, all in things that are only tested. No proved rule was seen to fail, and nothing panicked.

Each case starts on a fresh page at 1100 by 720, and was seen in the built site in Chromium. A place is in cell widths from the middle of the canvas, with y up. The rates come from running the same modules in a throwaway program, with no browser.

### Bugs

**1. After the lesson's second line, the gauge's advice can go on for dozens of presses without making a mug.**

- Input: hold Swell at size 9 at (0, 0) for 2 seconds, as "Try to close the hole" says to. Switch Coffee on. Then keep doing what the gauge says: hold Swell at size 9 at the cross for 2 seconds, or turn the lump if it asks.
- Right answer: the advice leads to a body, a dent and a mug. README.md offers it for any handmade lump, and says that the worst needed Swell a dozen times.
- What it did: after 40 steps it still hadn't got to "From above", in both of two runs. It goes on saying "Hold Swell at size 9 on one side", while the holds can bring "It won't close". The same happened when the first hold was at the starting size of 4, for 3 seconds or for 5.
- How often: the count varies a lot with the length of each hold. Of 24 first holds (sizes 4 to 9, for 1, 2, 3 or 5 seconds), all needed Swell three times or more, 16 needed it more than a dozen times, and 8 had no mug after 40 steps. Pressing Center first didn't help, in the two that were tried.

**2. After failing to make a ball, the page can turn to a view that shows a perfect ball with no tunnel.**

- Input: press the right arrow 9 times. With Push at size 9, press at (7, 0), move straight to (-12, 0), hold for 2 seconds and let go. Press "A ball", and touch nothing.
- Right answer: the view looks along the tunnel, and the background shows through it. README.md says so under "When the page turns the view". None of its limits applies, since the lump is one thick piece with one tunnel and no cavity.
- What it did: it ends on a smooth, round ball with no hole or dimple in sight, over "No kneading can do that. A ball has 0 tunnels, and this has 1 tunnel." So the picture contradicts the lesson. X-ray shows a bent tunnel with both mouths round the back. A second "A ball" brings it into sight.
- Another input: "From above", Pull at size 7 from (0, 0) to (1, 12) and held for 2 seconds, Swell at size 9 at (-7, 0) for 3 seconds, and "A ball". That leaves a pit, but nothing to see through.
- How often: 2 of 300 doughnuts and mugs after one or two moves, and 1 of 40 after up to eight.

**3. The three steps aren't enough for the fresh doughnut once the view has been turned.**

- Input: "Make your own", the left arrow 6 times, and then what the gauge says, with each press exactly on the cross.
- Right answer: one Swell, "From above" and one Dent make a mug. README.md says "From the doughnut, the three steps are enough if each press is within about ½ a cell width of the cross", and only allows more Swells for a lump that was kneaded first.
- What it did: it asked for Swell four times before moving on. It did end in a mug. So did 5 and 13 presses of the left arrow, with four Swells each.
- How often: 6 of the 43 views from 21 presses left to 21 right needed Swell 3 to 7 times.

### For the owner to decide

- **The page gets stuck on its way to a ball more often than README.md's "1 in 60" suggests.** After up to three straight cuts, it was stuck on 8 of the 76 lumps that had a ball's counts, with or without Center. One cut is enough: Punch at size 4 from (-1, -6) to (14, 8) on the doughnut, and "A ball". That leaves what looks like a handle beside "0 tunnels", and asking again doesn't help.
- **A reload loses the lump and all the ticks,** with no warning, as README.md says.
- **A double click with Punch says that nothing changed.** At size 2 at (7, 0), the tunnels go from 1 to 2, but the caption ends as "The pieces, tunnels and cavities came out the same", since that's true of the second click.
- **With no clay at all, "A ball" ticks "See it fail to become a ball".**
- **Small screens.** At 320 by 568, Center touches the ready-made mug's rim, which is well inside the room. At 780 by 390, the gauge covers the lower half of the clay until the page is scrolled.

### What was tried, and held

- 5,760 random orders of every kind, with a fresh count after each spell of kneading, and the gauge and a picture each time. After each Center, the counts and the coffee were the same, a second press changed nothing, and one Undo took the slide back.
- In Chromium: Center on a ball at the wall and on a handmade mug, all seven lines of the lesson, 50 steps of Undo and of Redo, and getting a handmade mug back after starting again.
- Escape in a move and in the dialog, letting go outside the canvas, the slider with its number and keys, early and late second fingers, a canceled touch, and ten sizes of window.
- No clay, a crumb of 12 cells, and a room that was glued nearly full, with 31,137. On that, Center and each look took about ½ a second or less, and "A ball" took 6 seconds.
- "A mug", "A doughnut" and "A ball" on 60 lumps that had been kneaded at random and centered. Each was reached whenever the counts allowed.

## 2027-01-08, a second review, at 71c2c4a

No new bug. The code hasn't changed since the review above, so its three are still open. This one looked where that one didn't, and gives its cases and rates in the same way.

### For the owner to decide

- **The page can get stuck on a doughnut that has only been kneaded.** README.md allows for that "now and then", but its limits only speak of cut lumps, and this is the page's main lesson.
  - Input: Push at size 6 from (3, 6) to (4, 14), and at size 9 from (-1, -3) to (13, -15), each moved at once and held for 2 seconds. That leaves a plain, stretched ring. Press "A doughnut".
  - It ends as a cracked ring with a thin loop hanging off it, over "the page found no way there". Asking again doesn't help, even after Center. From the stretched ring, "A mug" works, and so does Center and then "A doughnut".
  - How often: 1 of 70 doughnuts after two to four large Pushes, and 2 of 160 after up to a dozen long moves. It was also stuck on 5 of 74 that had been glued larger, punched and left with one tunnel.
- **Much of the background doesn't turn the lump, though the caption says "Drag the background to turn it round".** A press that's up to about 2 widths beyond the tool's ring uses the tool, and README.md doesn't say so. At size 9 that's about half of the background round the doughnut on a laptop, and two thirds on a phone.
  - Input: make a mug by the gauge's three steps, which leaves Dent at size 7, and press "From the side". Drag from (12, 1), which is 3 widths clear of the clay, to (-4, 1) in 1 second.
  - The view stays, the cup is spoiled, and the coffee falls from 442 cells to 102. Undo mends it. From (-7, -11) to (8, -11), where even the ring starts clear of the clay, it falls to 388.
- **The hint to "glue a lid on" leaves out that the glue has to start on the rim.** Take the Mug, "From above" and Glue at size 9. Two strokes from the rim, (-9, -0.7) to (1, -0.7) and (-9, 2) to (1, 2), trap the air. A stroke from (-7, -0.7) lands on the cup's floor instead, and eight clicks at (-4, -0.7) build a pillar. A zigzag over the whole mouth, from just outside it at (-9, -5.7), goes round the mug's foot. Those only say that the counts "came out the same".
- **A dent is called a hole, and earns the tick for closing one.** Take the Ball, and hold Dent at size 4 at (0, 0) for 1½ seconds. Beside "0 tunnels", the page says "It won't close. Going on would seal this hole", and ticks "Try to close the hole". The warning is fair, since the dent's neck is narrowing, but the lesson is that a dent isn't a hole. It came in 10 of 16 dents at sizes 1 to 4, and in none that were larger.
- **Dent or Pinch on a round crumb of 15 cells says "Going on would snap this strand".**
- **At 390 by 780, "Start again with a" is too far down to be seen with the clay,** and doesn't scroll back as "Make your own" does. "A mug", pressed from there, says "Watch the counts" with the counts and nearly all of the clay out of sight.

### What was tried, and held

- The lesson's first four lines in order, in 45 ways. The advice after its first line, from 23 tilts, and with holds of 1 to 5 seconds. Each ended in a mug.
- 3,751 punches and dabs or strokes of glue on 100 kneaded lumps. None left a crumb or a bubble of under six cells, and no punch sealed a cavity.
- "A mug" and "A doughnut" on punched balls, balls at the wall, glued handles, cut-down lumps and handmade mugs, and "A ball" on 50 pulled balls. Of about 600, it was stuck on one cut pretzel and one glued lump. The X-ray's core had no branch in any of 160 kneaded doughnuts.
- In Chromium, 500 random moves with every tool, among Center, Undo, Redo and the three looks. No kneading changed a figure, and nothing panicked.
- Coffee in all three looks and in a punched mug, asking for a shape twice or changing it midway, a key or a resize in the middle of a cut, keys with the focus on the slider, the switch or the dialog, three fingers, and Redo after two.
- The gauge's three steps by the real clock, at three sizes of laptop and one of phone. The page kept to 25 frames a second or more.
