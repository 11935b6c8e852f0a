# Doughnut into Mug

A wobbling lump of clay that lets you change anything about its shape, except the number of holes through it. It's a web page for students who are meeting topology, written in Stet and drawn on a 2D canvas. Stet's pages are experimental, and this one has only been tried in Chromium.

    stet run --watch    # serves it at http://127.0.0.1:8080
    stet release        # writes the site to site/dist

## Using it

- **Knead** with Pull, Push, Dent, Pinch, Swell and Smooth. Where the clay would tear it glows gold and holds, and where it would seal it glows blue.
- **Punch** and **Glue** break the rules on purpose, and the page says what changed. They also take away and add clay.
- **Watch it knead into** a mug, a doughnut or a ball. The page goes by the same rules as you do, and makes the shape as large or as small as the clay allows. If it can't be done, it says whether the counts or the amount of clay are to blame. Now and then it misses a way that exists, and says that it's stuck.
- **Cells** shows the grid under the skin. **X-ray** shows the lump's core, which is one loop for both the doughnut and the mug.
- To turn the lump, drag the background, or use two fingers, the right button or the arrow keys. Keys 1 to 8 pick a tool, and Escape calls off a move.
- Undo goes back 50 steps. Nothing is kept after a reload.

## The rules

1. Kneading never changes the number of pieces, tunnels or sealed cavities.
2. A bit of clay moves only if a check of its immediate neighbors shows that the move is safe.
3. The number of filled cells stays the same while kneading.
4. When the page has finished kneading, it says that it has made a shape exactly when the lump has that shape, by the rule below.
5. A punch leaves no new tunnel that's too small to see, by the rule below, and changes no clay far from where it cuts.

The cells are stacked like oranges, so each shares a face with 14 others, and none meet only at a corner. A cell is safe to fill or empty if the clay among those 14 is one patch, and so is the air. A move lifts one safe cell and puts it down at another, which may be far off, since a dent in one place swells the rest. The clay stays inside an unseen ball 32 cells wide.

### When a tunnel is too small to see

**A tunnel is too small to see if it would be plugged by putting back one layer of the cells that the punch took, going no more than ½ a cell width into the punch's path.** That's a hole in a thin wall that's up to about 2 cell widths across, which is a little narrower than the smallest punch. The punch leaves the wall whole there instead. It also thickens a wall that it would leave as thin as a hair, so that the hole beside it shows as a hole. A cut that needs neither isn't mended at all.

The rule has its limits:

- A mended wall bulges into the hole by up to ½ a cell width. A long slit is plugged if it's narrow, and a cavity that the punch only nicks stays sealed.
- The punch never adds clay, so any gap that was there before stays open, however small. If it cuts across a hole that's been squeezed thin, each narrow end may count as a tunnel.
- The rule goes by size, and not by the view. A tunnel may be hidden inside the cup or round the back, and a groove's lips may overlap, until you turn the lump.
- It isn't applied to the glue or to kneading.

### When a lump has a shape

Take the ready-made mug, doughnut or ball, and resize it to have as much clay as the lump. **The lump has that shape if their counts match, no clay is more than 2½ cell widths outside it, and no air is more than 2 inside it, or ½ for the thin-walled mug.** Those widths are resized along with the shape.

The rule has its limits:

- A mug takes 1,000 to 14,000 cells, a doughnut 150 to 20,000, and a ball at least 20. No other amount passes, whatever it looks like. If the counts match, the page then says that there's too little or too much clay, without kneading.
- It ignores any part of the shape that's outside the unseen ball. So a mug of more than about 6,500 cells has its corners rounded off, and the largest look like jugs.
- It knows one of each shape, upright in the middle. A mug that's turned round, or a thin hoop, doesn't pass until the page has kneaded it into place.
- A small crease or bump passes.

## What's proved

- A step of kneading, by any tool or by the page, leaves a fresh count of pieces, tunnels, cavities and filled cells just as it was. The heart of that is in `rules/safety.stet`: for every grid, changing a cell that passes the check changes none of the first three.
- A move is made exactly when it's from a filled cell to an empty one and both pass the check, and it changes no other cell.
- Between steps, only the punch, the glue, Undo, Redo, calling off a move and starting again change the clay.
- The punch never fills a cell that was empty, and changes none that's more than 3 cell widths from its path. It empties every cell that's at least ½ a cell width inside its path. Working out the path from the pointer is only tested.
- The four figures that are handed to the page always equal a fresh count.
- Whenever a verdict is handed to the page, it says that the shape was made exactly when the clay as it now stands passes the check for that shape. A lump with the wrong counts never passes.
- A verdict blames the counts exactly when they differ from the shape's, and only says that the page is stuck if the amount of clay is within that shape's limits.
- The count finds exactly the connected regions of clay, and of air.

Cavities are defined as the regions of air less one for the outside, and tunnels as pieces + cavities − Euler's number. That those are the cavities and tunnels you'd see is standard mathematics, and here it's only tested, on known shapes.

## What's only tested

- That the check lets safe moves through. Its test for one patch is compared with a slow one on all 16,384 neighborhoods.
- What each tool does to the shape, and the rubber, which holds the clay back a little before the check would, so that a strand or a hole stays large enough to see.
- That a punch leaves no tunnel that's too small to see, and seals no new cavity. It's tried on random clicks and drags through every ready-made shape. One click on the ball is tried at every size and whole-numbered place, and leaves at most one tunnel. Where the ball's wall is very thin, the count is compared with the holes in the picture.
- That beyond its rounded lip, which is 1.2 cell widths wide, the punch takes only crumbs that it has cut loose.
- That separate pieces each keep their own clay, and that the page can knead its way to each shape, with more or less clay.
- That the check for a shape measures what the rule above says, with those limits. It's tried on small and large shapes, and on spoiled ones such as a dish, or a mug whose tunnel is in its wall.
- The picture, including that the skin has the same holes as the cells, and all of the page's handlers, figures and words.
- That nothing panics. The proofs are about calls that return.

To check it all, run `stet prove --thorough` and `stet test --thorough --scripts`.

## The code

| In site/src | What it has |
|-|-|
| rules/ | The grid, the check, the counts, the clay and their proofs |
| shaping/ | Where the skin lies between cells, the moves that each tool proposes, the punch and its mending, the glue, and the rule for when a lump has a shape |
| picture/ | Triangles, light and pixels |
| studio/ | Strokes, history and the page's own kneading. With the folders above, it runs as Wasm |
| the rest | The page's state and views |

It uses Stet's look, icons, dialog, shortcuts, extra/gestures and extra/undo. It leaves toasts, since the caption has to last just as long as the clay resists; tooltips, since every tool has a label and a hint in the caption; and tabs, since the three looks are settings of one canvas and not separate panels.
