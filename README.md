# Doughnut into Mug

This is a web page for students who are meeting topology. It lets them feel why a doughnut and a mug count as the same shape. They push, pull and dent a wobbling piece of clay, and can change anything about it except the number of holes through it. A punch and a glue tool break that rule on purpose, and a lesson of seven lines suggests things to try.

The page is written in Stet and drawn on a 2D canvas. Stet's pages are experimental, and this one has only been tried in Chromium.

## Make a mug

You need Stet, and node 22.15 or later. In this folder, run:

    stet run

1. Open http://127.0.0.1:8080. You'll see a doughnut, which has 1 piece, 1 tunnel and 0 cavities.
2. Press **Make your own**. A coffee gauge appears, and a cross shows on the clay.
3. Pick **Swell**, set **Tool size** to 9, and hold the pointer down on the cross for 2 seconds. That side of the ring swells into a body.
4. Press **From above**.
5. Pick **Dent**, set **Tool size** to 7, and hold the pointer down on the cross for 2 seconds.

When you let go, the gauge says "You made a mug! It holds 442 cells of coffee, and still has 1 tunnel." Your number may differ a little. Press **From the side** to see that the doughnut's hole is now the handle.

`stet run --watch` also rebuilds the page as you edit it, and `stet release` writes the site to site/dist.

## What you can rely on

Stet's compiler proves that kneading never changes the number of pieces, tunnels or sealed cavities, or the amount of clay. It also proves that the numbers to be shown are a true count, that the punch only takes clay away and the glue only adds it, and that Undo brings back the clay as it was.

That the picture shows those same holes, that the tools move the clay as they should, that the page finds its way to a shape and that its advice leads to a mug are only tested. So are all the buttons and pixels. [What's proved](#whats-proved) and [What's only tested](#whats-only-tested) give the full account.

## Words used here

- A **cell** is one bit of the grid, and is either filled with clay or empty. Cells are stacked like oranges, so each shares a face with 14 others, and none meet only at a corner.
- A **cell width**, or just a width, is the distance from one cell to the next in a row. The doughnut is about 20 widths across.
- The **lump** is all of the clay, even if it's in several pieces. Its **skin** is the smooth surface that's drawn round it.
- The **room** is an unseen ball, 32 widths across, that the clay stays inside.
- The **counts** are the lump's pieces, tunnels and cavities. A tunnel is a hole that you could thread a string through, and a cavity is a sealed pocket of air.
- A **verdict** is what the page says once it has tried to knead the lump into a shape for you.

Below, each thing that a student does has its rules, followed by their limits.

## Kneading

The kneading tools are Pull, Push, Dent, Pinch, Swell and Smooth. Every tool comes in sizes 1 to 9, and the number beside **Tool size** says which is set. Keys 1 to 8 pick those six, Punch and Glue, and `[` and `]` change the size.

**Kneading never changes the counts or the number of filled cells, and each piece keeps its own clay.** It lifts one cell and puts it down at another, which may be far off, since a dent in one place swells the rest. **It only does so if a check of each cell's neighbors shows that it's safe,** which means that the clay among those 14 is one patch, and so is the air.

Where the clay would tear, it glows gold and holds, and where it would seal, it glows blue. While the lump has no tunnel, that blue warning reads "It won't close. Going on would seal this hollow." **A lump with no tunnel never earns the tick for "Try to close the hole".**

- That goes by the count of tunnels, and not by the place that glows. With a tunnel anywhere, a narrow dent is called a hole, and earns the tick. With none, a gap between two parts that only overlap in the picture is called a hollow too.
- Dent or Pinch on a round crumb, such as one of 15 cells, warns that "Going on would snap this strand", though there's no strand.
- The tools need a pointer. The keyboard can pick a tool, turn the lump and ask the page to knead, so it can only tick two of the lesson's lines.

### Holding Swell in a hole

A hole, here and under "Turning the view", is a patch of background with clay all round it in the picture. **When Swell is pressed in a hole, it fills no cell within 1.1 widths of the line of sight through that hole's widest part.** The clay closes in round that line, glows blue and says that it won't close. That leaves a gap of nearly 2 widths in the skin, and over 1 between the cells.

- It goes by the view, so the same press acts differently from another side, and the hole may be hidden once you turn the lump. Two parts that only overlap in the picture make a hole too, and bring a warning.
- A hole that began narrower than that gap gets no narrower across, and may open a little. A speck that's under about ¼ of a width may be missed, or lost in the quiver.
- Only the widest part is kept. The rest of that hole may fill in, even under the pointer, and other holes may be hidden. A small Swell at the edge of a large hole only narrows it on that side.
- The line stays where it is until Swell is let go, even if it's dragged away. The other tools, the page's kneading, and Swell that's pressed on the clay or beside the lump have no such line.
- Holes are found in the skin, even while the cells are shown.

## Looking at the lump

**The skin has just the holes that the cells have.** However fine a strand, a thread, a pinhole or a crack is, it's drawn wide enough to see, at about ⅓ of a width, which changes no cell. **Cells** shows the grid under the skin. **X-ray** shows the lump's core, which is one loop for both the doughnut and the mug.

- The canvas shows 31 of the room's 32 widths, so clay at the room's wall can be cropped.

### Turning the view

To turn the lump, drag the background, or use two fingers, the right button or the arrow keys. **From above** tips the view to look straight down, and **From the side** tips it back to the starting tilt. Those two only change the tilt, which takes ⅖ of a second, or jumps for someone who has asked for less motion.

**Turning the view changes no cell, and uses no step of Undo.** It ends a move that's under way as letting go would, and it leaves the page kneading.

**With Pull, Dent, Pinch, Swell or Smooth, at any size, a press more than 2 widths outside the lump's outline turns the view, and one within 1 width uses the tool.** The line between the two is at about 1½.

Two fingers that land within ¼ of a second of each other leave no mark. **A second finger that lands later never loses the move.** It ends it as lifting the first would, so it's kept as one step of Undo, and the two then turn the lump.

- Push, Punch and Glue often start beside the clay, so they're used from up to about 2 widths beyond their ring. At size 9 that's much of the background.
- Every tool has that same reach in a hole. A notch that's open at one end is outside the outline.
- Only the press decides. A drag that began by turning the view goes on turning it as it crosses the clay.
- The outline is the skin's at rest, even while the cells are shown or the lump is wobbling. With no clay there's none, so those five tools turn the view.
- The button reads "From the side" whenever the view is within about 6° of straight down, however it got there.
- A tool that's pressed while the view is tipping is aimed by the final view, which then shows at once.

## Punching and gluing

Punch and Glue change the counts on purpose, and the page says what changed. **The punch takes clay away and never adds any, and the glue adds clay and never takes any away. Neither changes clay more than 3 widths from its path, or leaves a new tunnel that's too small to see.**

They clear away any crumb or bubble of fewer than six cells that they've made or cut into, since it could hardly be seen.

- They leave a crumb or a bubble that was there before, or that reaches more than 3 widths from their path. So about one punch in 3,000 leaves a fine thread, which counts as a piece.
- "Too small to see" goes by size, and not by the view, and isn't applied to kneading. Until you turn the lump, a tunnel may be hidden inside the cup, round the back or behind the glue, or show as a speck. A groove's lips may overlap, and glue that's clear of the clay may seem to touch it. A big dab in the doughnut's hole can show two slivers for one tunnel.
- The page only tells of the latest cut. So a double click with Punch that makes a tunnel ends by saying that the counts "came out the same".

### The punch

**A punched tunnel is too small to see if it would be plugged by putting back one layer of the cells that the punch took, going no more than ½ a width into its path.** That's a hole in a thin wall that's up to about 2 widths across, which is a little narrower than the smallest punch. The punch leaves the wall whole there instead. It also thickens a wall that it would leave as thin as a hair, so that the hole beside it shows as a hole. A cut that needs neither isn't mended at all.

- A mended wall bulges into the hole by up to ½ a width. A long slit is plugged if it's narrow, and a cavity that the punch only nicks stays sealed.
- Any gap that was there before stays open, however small. If the punch cuts across a hole that's been squeezed thin, each narrow end may count as a tunnel.

### The glue

Call a cell of air a chink if it's in a gap that's less than ⅘ of a width from clay to clay, or is within ⅒ of a width of the skin. **A glued tunnel is too small to see if it would be plugged by filling the chinks that are within 3 widths of the glue's path.** The glue plugs it instead. It joins up any crack that those chinks would close, too, and thickens a join that it has barely made, so that it shows as a join. Glue that needs none of that isn't mended at all.

- Gaps are measured at the cells, so a hole that's about 1 width across may go either way. A long slit is plugged if it's narrow, but one that runs on for more than 3 widths from the path can't be, and counts as a tunnel.
- A hole, a bubble or a crack that was there before stays, however small, unless the glue reaches it. The glue reaches as far as its fillet, which is up to 1.2 widths from its path, and the small bead that it raises round each mend.
- Closing a gap may seal a pocket of air, which is then a cavity, so a lid with only a pinhole in it is airtight. Very rarely it's a mere bubble that's too far from the path to be cleared.
- A lid's glue has to start on the mug's rim, which the lesson's hint doesn't say. From inside the rim it lands on the cup's floor, and from outside it goes round the mug's foot.

## Asking the page for a shape

**Watch it knead into** offers a mug, a doughnut and a ball. The page kneads by the same rules as you do, and makes the shape as large or as small as the clay allows. "Stop" stops it, and so does pressing a tool on the clay, or a finger that no second one follows within ¼ of a second.

**The verdict says that the shape was made exactly when the lump has that shape.** Otherwise it says whether the counts or the amount of clay are to blame, or that the page is stuck. If it blames a cavity, or a tunnel that it can't show, it ends with "X-ray shows what's inside.", which is only said once.

To tell whether a lump has a shape, take the ready-made one and resize it to have as much clay. **The lump has that shape if their counts match, no clay is more than 2½ widths outside it, and no air is more than 2 inside it, or ½ for the thin-walled mug.** Those widths are resized along with the shape.

- A mug takes 1,000 to 14,000 cells, a doughnut 150 to 20,000, and a ball at least 20. No other amount passes, whatever it looks like. If the counts match, the page then says that there's too little or too much clay, without kneading.
- Any part of the shape that's outside the room is ignored. So a mug of more than about 6,500 cells has its corners rounded off, and the largest look like jugs.
- The page knows one of each shape, upright in the middle. A mug that's been turned round or slid by Center, or a thin hoop, may not pass until the page has kneaded it into place. A small crease or bump passes.
- **The page can get stuck though a way exists,** and asking again may not help. On the way to a ball, it was stuck on 8 of 76 lumps that had a ball's counts after up to three straight cuts, and one cut can be enough. Most such lumps are long and curled. Their ends are left folded together, so they can seem to have handles, with 0 tunnels.
- It was also stuck on about 1 in 75 doughnuts that had only been kneaded hard, and on 5 of 74 that had been glued larger, punched and left with one tunnel.
- With no clay at all, "A ball" still ticks "See it fail to become a ball".

### When it fails to make a ball

**When the page has failed to make a ball of a lump with one tunnel, it turns the view to look along that tunnel. Then either the background shows through the lump, or the verdict points to the X-ray.** The turn takes ⅔ of a second from the verdict, or jumps for someone who has asked for less motion, and changes no cell.

If you've turned or tipped the view since asking, or pressed on the canvas, the page neither turns it nor gives that hint for the tunnel. It stops turning if you do one of those, start again, ask for another shape, undo, redo or slide the lump with Center.

- The page looks from straight in front or behind, whichever is nearer, since its kneading leads the tunnel to run that way. It doesn't search for a view.
- It only leads the tunnel there in a lump that's one piece with no cavity. In any other, or one that's too thin to knead, the tunnel may stay hidden, and now and then it ends up bent.
- The hint is left out only for a gap that's about 1⅓ widths across in the skin, so it may come with a narrower one. Any gap counts, even one between two parts that only overlap in the picture.
- The hint goes by the view that the page is turning to. It comes with the verdict, and stays if you then turn the lump.
- With two tunnels or more, or any other goal, the view isn't turned.

## Filling it with coffee

**Coffee** fills every hollow to the brim, and the gauge gives exactly the number of cells that hold it. A dent holds coffee, and a hole lets it out. Tools ignore it, and **it changes no cell, count, verdict or step of Undo.**

**An empty cell holds coffee exactly when there's a way from it out of the room, through empty cells that share a face, but every such way goes higher than that cell.** So a cavity holds none. Up is the ready-made mug's up, whatever the view. The coffee is worked out afresh in each frame in which the clay has changed.

- Nothing is poured, so turning the lump spills nothing, and a pocket that opens downward into a full cup is full too.
- It goes by the cells, which come in layers ½ a width apart. So the gauge jumps as a brim passes a layer, one missing cell can drain a cup, and a crease can hold a few cells.
- A way has to reach a cell outside the room, and that cell's height counts too.
- The top is drawn a little under the brim, and quivers with the skin. A film that's one layer deep may be hidden by the skin, though it's counted. In X-ray the coffee is drawn in front of all the clay.
- The gauge never moves the clay. It pushes the lesson down on a laptop, and the tools down on a phone, so they may need scrolling. In a short window, such as 780 by 390, it can cover up to half of the clay until the page is scrolled.

## Making a mug by hand

**Make your own** starts again with the doughnut and switches Coffee on.

A lump is handmade if it came from the ready-made doughnut by the six kneading tools and Center alone. It stops being so once Punch, Glue or the page's kneading has changed a cell, even if the page was stopped early. Undo, Redo and calling off a move bring back a lump as handmade as it was.

**The gauge says "You made a mug!", and the lesson's seventh line is ticked, just when Coffee is on, the clay is at rest, and a handmade lump holds 250 cells or more.** The line then stays ticked.

- Any shape will do, however narrow its handle, and all its hollows count together.
- The clay isn't at rest while a tool is held on it, even if it's held still.
- A cut that changes no cell leaves the lump handmade. A cell that the page moves and then puts back doesn't.

### Following the advice

For any other handmade lump, the gauge's advice is to swell one side into a body, to look from above, and to dent the body. It names each tool's size, and a cross on the clay shows where to hold it. If there's nowhere in sight to swell, as when the body is squashed against the room's wall, the advice is to turn the lump first. It goes by the lump, the view and how much of it has been followed. It goes back to Swell once a dent has spoiled the body, but never in the middle of a move.

A step is one hold, one turn or "From above". **From any handmade lump and view, following the advice ends within twelve steps, in a mug or in being told to start again.** Once too few steps are left to make a mug, the cross goes, and the gauge says "This lump is hard to make into a mug. Press “Make your own” to start again." The student may still knead on and earn the tick.

- The fresh doughnut ends in a mug. Three steps are enough from any view, and two from above, if each press is within about ⅓ of a width of the cross. That held for each of 1,200 random views, edge on and from below among them. With presses up to ½ a width off, 2 of 400 views took more steps. A dent that's 1½ widths off usually breaks the cup's wall down.
- A lump that's been kneaded another way first may need Swell more than once. Of 400 that were kneaded at random, all but 2 ended in a mug, and about 1 in 10 needed more than three steps.
- Only following the advice is counted, while Coffee is on. A hold counts if it's of the tool and size that are named, has the cross inside its ring, and lasts ½ a second. That's by the clay's clock, which runs slow below 20 frames a second.
- A dent counts as two steps, with its "From above", so tipping the view to and fro costs nothing.
- While a turn is asked for, each drag or each 40° is one step, which is five presses of an arrow key. From straight above or below, turning left or right shows nothing new, so it uses the steps up.
- "Hard" only means that the steps ran out. Turning the view or Center doesn't bring the advice back, but a body that the student makes may, for one more dent.
- Undo, Redo and calling off a move bring back the advice and its count with the lump, for the last 100 lumps. Starting again or making a mug sets the count back to 0.

## Centering the lump

**Center** slides the lump back to the middle of the room, where there's space to go on kneading. The lump's middle is the average position of its cells. **Of all the slides that take cells onto cells and keep the clay in the room, Center takes one that brings the lump's middle nearest to the room's, and of those a shortest.** All pieces slide together, at once and with Undo's wobble. Nothing is turned, the view stays as it is, and the counts, the coffee and whether the lump is handmade don't change. A slide isn't kneading, so it needs no check of a cell's neighbors.

Center first ends any move that's under way, or stops the page's kneading with no verdict, and what was done so far is kept as a step of Undo. **The slide is then one more step, which one Undo takes back exactly.** If there's nothing to gain, as there never is straight after a first press, or if there's no clay, it changes no cell and uses up no step of Undo or Redo.

- It goes by whole cells, so the lump's middle may be left up to 0.56 of a width from the room's.
- No clay is cut off or squashed to make way. If a long arm or a far piece meets the room's wall, the lump stops short, or slides sideways if that's nearer. One that reaches from wall to wall may not move at all.
- It goes by the clay, and not by the outline or the coffee. A mug's handle sticks out further than its body does, and the ready-made mug slides too.
- A side that the wall has flattened stays flat.
- A slide clears the caption, as Undo does. But if Center has ended a cut, the page still says what the cut changed.
- On a phone the button is at the top left of the picture. On a small one it can cover clay that's near the room's wall, and at 320 by 568 it touches the ready-made mug's rim.

## Undoing and starting again

Escape calls off a move that's under way. Undo goes back 50 steps, and Redo can't bring back a move that was called off.

**Starting again with a shape, or asking the page to knead one, brings the counts and the whole canvas into sight.** "Make your own" does too. If they're in sight already, nothing scrolls. The page jumps, and goes no further than it has to. Stop, Undo and Redo don't scroll.

- Where the counts and the canvas don't fit together, as on a phone that's held sideways, the canvas comes first.
- The button may go out of sight, and so may "Stop".
- A reload starts afresh, and loses the lump and the ticks with no warning.

## What's proved

The proofs are about the cells, and about the numbers and words that are worked out from them. They all share these gaps:

- They start once a press or a key has become an order to the clay, and stop at what's handed over to be shown. The page's handlers, its views and the pixels are only tested.
- They don't say that a tool moves any clay, that the page reaches a shape, or that the advice leads to a mug. Nor do they rule out a panic or a hang.
- They take the grid as given. Which cells touch, where each is drawn, and the room's size are only tested.
- Cavities are defined as the regions of air less one for the outside, and tunnels as pieces + cavities − Euler's number. That those are the cavities and tunnels you'd see is standard mathematics, and here it's only tested, on known shapes and against the skin.

**Kneading**

- Kneading, by any tool or by the page, never changes the number of pieces, tunnels, cavities or filled cells. The heart of that is in `rules/safety.stet`: in any grid, changing a cell that passes the check of its neighbors changes none of the first three.
- Every piece keeps as much clay as it had.
- Kneading only moves a bit of clay from a filled cell to an empty one in the room, when both pass the check. That changes no other cell, and kneading never gets round the check by making new clay.
- Only Swell has a line of sight, which is fixed when it's pressed. Until the stroke ends, the line and the view stay as they are, and no empty cell near the line is filled. That the line goes through the hole, and that "near" is 1.1 widths, are only tested.
- No clay is ever outside the room, whatever made it.

**The punch and the glue**

- The punch never fills a cell that was empty, and the glue never empties one that was filled. Neither changes a cell that's more than 3 cell widths from its path.
- The punch empties every cell that's at least ½ a cell width inside its path. The glue fills every such cell, unless it's within 2 widths of the room's wall.
- Both rules hold all through a drag, compared with the clay before the press. Where the path runs, how wide it is, and how far each cell is from it are only tested.

**Center**

- It moves every filled cell by the same distance in the same direction, and fills no other. No slide that keeps the clay in the room ends nearer the middle, and none that ends as near is shorter. If staying put is best, it leaves the lump just as it is. The rule is spelled out in `rules/sliding.stet`.
- It doesn't change the number of pieces, tunnels, cavities or filled cells, the view, or whether the lump is handmade. That the coffee stays the same, and that the skin goes with the cells, are only tested.
- It ends any move that's under way, which is kept as a step of Undo if it changed the lump. A slide is one more step, and with no slide there's none.
- A second press, straight after the first, changes neither the lump nor the steps of Undo and Redo. One Undo after a slide brings back the very lump from before it.

**Undo and the view**

- Apart from kneading, only the punch, the glue, Center, Undo, Redo, calling off a move and starting again change the clay.
- Calling off a move brings back the very lump that it began on, and leaves what there was to undo and redo. If the background is being dragged, only that drag ends.
- A move or a fresh start that changes the lump is one step, and Undo brings back the lump from before it. A cut that changes no cell leaves the lump just as it was.
- Undo and Redo cancel each other out, and with no step to take they leave the lump as it is. This rests on extra/undo, and going back all 50 steps in a row is only tested.
- A drag only turns the view if its press took hold of the background. Neither that press, the drag nor letting go changes the lump, or what there is to undo and redo, and nor does any other turn of yours. Which presses are on the background is only tested.
- The view only turns by itself after you've asked for a shape, and not if you've turned it, tipped it or pressed a tool since. No cell changes as it turns.
- While it turns under a verdict, the tunnel is marked as hidden exactly when the check for a gap fails in the view that it's heading for. That it ends in that view, and that the check agrees with the picture, are only tested.
- The picture is never still tipping while a tool is in hand.

**Coffee, and a mug by hand**

- The gauge's number is exactly how many cells hold coffee by the rule above, in the clay as it now stands, even in the middle of a move. The rule is spelled out in `rules/coffee.stet`.
- Coffee never hangs in the air or stays above a hole: any empty neighbor of it that's no higher has coffee too.
- Working out the coffee, reading the gauge and drawing change no cell, count, verdict or step of Undo.
- Of the ready-made shapes, just the doughnut is handmade. Your own kneading leaves a lump as handmade as it was. Once a cut or the page's kneading has changed a cell, it isn't. Undo, Redo and calling off a move bring back a lump as handmade as it was.
- While there's a gauge, it says "You made a mug!" and earns the seventh tick exactly when the clay is at rest, and a handmade lump holds 250 cells or more. It says to knead the doughnut by hand exactly when the lump isn't handmade. Which step it asks for, and where its cross is, are only tested.
- With the clay at rest, the gauge doesn't ask for Swell or a turn once ten steps have been counted, or for any step once eleven have, and it only says to start again after ten, and with no cross.
- The count of steps only goes down with Undo, Redo, calling off a move, starting again or making a mug. That each step you follow is counted, and so that the advice ends within twelve, is only tested.

**What the page says**

- In each frame, every order is obeyed once, in turn. The pieces, tunnels, cavities and cells of clay that come back equal a fresh count, and that count finds exactly the connected regions of clay and of air.
- Those four figures only change with the punch, the glue, Undo, Redo or a fresh start, or when a cut is called off.
- A verdict is about the shape that you asked for. It says that the shape was made exactly when the clay as it now stands passes the check for that shape. A lump with the wrong counts never passes, but that one which passes looks like the shape is only tested.
- A verdict blames the counts exactly when they differ from the shape's. It only says "too little clay" or "too much" if the amount is beyond that shape's limit, and only says that the page is stuck if it's within the limits. The counts and limits that are listed for each shape are only tested.
- The caption begins with a verdict's words exactly when there's that verdict. It says "That's a new shape" exactly when it's telling of a cut that changed a count. With no clay left, it says that instead. A verdict that blames a cavity in the lump, or a tunnel that's marked as hidden, ends with "X-ray shows what's inside." The rest of each sentence, with its numbers, is only tested.
- The lesson's lines for becoming a mug and failing to become a ball are only ticked by a verdict that's true of the clay. Those for a tunnel and a pocket of air are only ticked by a cut that raised that count.
- "Try to tear it" and "Try to close the hole" are only ticked by a warning that your own tool brought on, and never by the page's kneading. That it's the right warning is only tested.
- A lump with no tunnel never earns "Try to close the hole". The warning about sealing says "hole" exactly when the lump has a tunnel, and otherwise says "hollow".
- The picture is always built from the lump as it now stands, and is given that lump's coffee only when coffee is asked for.

## What's only tested

- That the skin has the cells' holes. Its pieces, tunnels and cavities are counted from the triangles alone, for lumps that have been kneaded, glued and punched at random, or held against the rubber, and for ragged sponges. On the kneaded ones, it's also checked to pass between the clay and the air, to within about ¼ of a cell width.
- That a piece shows as one piece in the pixels, however fine its strands are, and that a pinhole or a crack shows when it's looked along.
- That the background goes on showing through a hole that Swell is held in, and that the hole narrows, glows and brings the warning. The gap is measured in the pixels, for every size in the doughnut, and for random holes in kneaded and cut lumps, from any side.
- That the check lets safe moves through. Its test for one patch is compared with a slow one on all 16,384 neighborhoods.
- That the room is a ball 32 cells wide, with open air all round it.
- What each tool does to the shape, and the rubber, which holds the clay back a little before the check would, so that a strand or a hole isn't squeezed too small to see. That includes which danger the clay is said to be in, and that a tool moves any clay at all. The rubber doesn't stop a small Pull from growing a strand that's one cell thick.
- That the path of the punch or the glue is where the pointer went, from any side.
- That a punch leaves no tunnel that's too small to see, and seals no new cavity. It's tried on random clicks and drags through every ready-made shape. One click on the ball is tried at every size and whole-numbered place, and leaves at most one tunnel. Where the ball's wall is very thin, the count is compared with the holes in the picture.
- That the glue leaves no new tunnel or crack that's too small to see. It's tried on random dabs and strokes that graze every ready-made shape. The count is compared with the holes in the picture for 306 strokes across the doughnut's hole, and as the glue's end comes up to the clay.
- That the glue leaves a hole on each side of a thin bridge, and keeps a pinhole, a bubble or a crack that it doesn't reach.
- That beyond its rounded lip, which is 1.2 cell widths wide, the punch takes only crumbs that it has cut loose. Beyond its fillet, the glue fills only bubbles, and cells close to the clay when it has something to mend.
- That the page can knead its way to each shape, with more or less clay, and that its kneading comes to an end.
- That the page turns the view after just the verdicts above, smoothly, and that the tunnel then shows. It's tried on the doughnut, the mug and random lumps with their counts, from any view. For lumps with a tunnel that runs any way, or with a loose piece or a cavity, the picture is compared with whether the verdict points to the X-ray.
- That a press uses the tool or turns the view as the rule above says. It's measured in the pixels, for every tool and size, beside random lumps from any side.
- That the check for a shape measures what the rule above says, with those limits. It's tried on small and large shapes, and on spoiled ones such as a dish, or a mug whose tunnel is in its wall.
- That doing what the advice says makes a mug. It's tried with an unsteady hand, from the doughnut, from lumps that were kneaded at random, after Center, and after a spoiled dent. Three steps are tried from 40 random views of the fresh doughnut, with a slightly steadier hand.
- That the advice ends within twelve steps, and that its count follows Undo and leaves out your own moves. It's tried on lumps whose tunnel is buried or that are squashed against the wall, and with dents that always miss.
- That each button for a shape brings the counts and the canvas into sight, in six sizes of window, and scrolls nothing if they're there already.
- That the coffee's top is level at each hollow's brim, and that clay hides it except in X-ray.
- That the view tips to where it should, smoothly, and jumps for someone who has asked for less motion.
- That the gauge is in sight with the clay, at two sizes of laptop and two of phone, that there's a gauge just while Coffee is on, and that the switch interrupts nothing.
- That Center takes the skin along with the cells, wobbles as Undo does and leaves as much coffee, and that the cross follows. Its slide is also compared with trying every one, for scattered pieces.
- That Center is in sight with the clay, and the tool's size with its slider, on a laptop and on a phone.
- That a late second finger is like lifting the first, with every tool.
- The pixels, and all of the page's handlers and views, including that they pass on each order, keep the ticks, and show the latest figures and caption.
- That nothing panics.

To check it all, run `stet prove --thorough` and `stet test --thorough --scripts`.

## The code

| In site/src | What it has |
|-|-|
| rules/ | The grid, the check, the counts, the clay, the coffee, the slide to the middle and their proofs |
| shaping/ | Where the skin lies between cells, the ready-made shapes, the tools and their sizes, kneading and its rubber, the punch and its mending, the glue and its seams, and the rule for when a lump has a shape. They share `wearing.stet`, `weak_places.stet` and `arithmetic.stet` |
| picture/ | Triangles, light and pixels |
| studio/ | The bench, which obeys each order and keeps the history. Also where a press lands, strokes and cuts, the lump's outline and its holes, the page's own kneading and turning, the gauge, and the course, which keeps the advice on show and counts the steps followed. `promises.stet` and `timeline.stet` spell out what's claimed of each order. With the folders above, it runs as Wasm |
| the rest | The page's state, views and words |

In the code, a `Clay` is the filled cells with their counts, and a `Lump` is a `Clay` with its skin. The tests share `page_helpers.tests`, `studio/moves.tests`, and the `helpers.tests` in three of the folders.

It uses Stet's look, icons, dialog, shortcuts, extra/gestures and extra/undo. It leaves toasts, since the caption has to last just as long as the clay resists; tooltips, since every tool has a label and a hint in the caption; and tabs, since the three looks are settings of one canvas and not separate panels.
