# Paws in Wet Cement

You have one afternoon, a little over three minutes, to finish a freshly poured path in low autumn light. Dogs, bicycles, pigeons and falling leaves keep pressing their shapes into it. The sunny end sets first, and the end under the tree last. Level it, smooth it, cut its joints and sweep it, each while the paste allows. Then a shower shows where it cracks and where the puddles lie.

    stet run     # serves it at http://127.0.0.1:8080, for a browser that has WebGPU
    stet prove
    stet test --scripts    # takes about ten minutes, since the page's tests draw in software

## What you can do

| Key | Tool | |
|-|-|-|
| 1 | Board | Drag it to shave the heaps and roll their paste into the hollows. It gives up early, as the paste stiffens. A slanting stroke can leave a small comb. |
| 2 | Trowel | Rub out prints and sink the gravel. It works almost until the paste has set, and brings up water, which slows the set. |
| 3 | Stick | Write in the paste. |
| 4 | Hand | Leave a handprint. |
| 5 | Ball | Toss it on the lawn to lure a dog away, or on the path to see what happens. |
| 6 | Jointer | Drag it across the path to cut a straight groove down the column where you pressed it. Two joints, well placed, keep the path from cracking. |
| 7 | Broom | Sweep paste that's stiff and dry to give it grip. Any sooner, and it tears. |
| I | Inspect | See what's too high, too low or ready for the broom, the joints, and where cracks would come. It changes nothing, and starts off with each pour. |
| Z or Ctrl+Z | Undo | Take back the last mark of the stick, the hand or the jointer. |

Without a mouse, the arrow keys move the tool and Space presses it, just where it's drawn. While a button has the focus, Space presses that button instead. The window's frame and the hint about those keys show once an arrow, Space or Tab is used, until the next click. Any tool shoos a pigeon. **Call it a day** hurries on to the shower, and during that hurry only the ball brings a new visitor. A tool lifts by itself if you leave the window, open the browser's menu or lose the picture. The first afternoon is always the same, and each later pour is different. Nothing outlasts a reload or **Pour another**.

## The window

A window that's taller than it's wide shows the same scene turned a quarter clockwise, with the sunny end at the top and the tree on the right. It's never mirrored, and the pointer and the arrows take a tool where they point on the screen.

The window has to be at least 320 px wide and 320 px high, or 400 px high if it's taller than it's wide. The browser's default font can be from 16 to 24 px. Within those limits, the bars and Inspect's legend stay in the window, clear of the path and of each other, whatever they say. Their words grow with the font as far as there's room, and are never smaller than they are at 16 px.

## Undo

A **mark** is what the stick, the hand or the jointer does from one press to its lift. A press that changes no height isn't one. Undo puts the paste of the last mark's rims back into its dent.

- **There's no hurry** until the paste sets, but pressing the board or the trowel, even on the lawn, ends the chance. So does **Pour another**. Only the last mark can be undone, just once, and there's no redo.
- **Undo never reaches paste that has set.** Once a cell that it would move has fully set, the whole mark stays, even if its other end is soft, and the advice says why.
- **Only heights go back,** and only in cells that the mark changed. Bared gravel and lost grip still need the trowel and the broom. The gauges and Inspect follow the result, and it costs no points.
- **The afternoon isn't rewound.** Prints that visitors or the ball have left since stay, even on top of the mark, as deep as they were made, though never below the ground.
- **Slumping within the mark goes back too.** Paste that has slumped across its edge stays there, and the difference is spread evenly over the dent or the rims. So in a very soft pour a trace can remain, as at the end of a groove. Undoing a heavy scribble in a fresh pour can leave lumps of several millimeters, which need the trowel.
- **The tool in hand stays the same,** and while it's pressed, Undo is ignored. Changing tools in the middle of a press doesn't begin a new mark.
- **If there's no mark that can be taken back,** nothing changes, and the advice says so for three seconds or until the next press. Beside the verdict there's no advice and no Undo button.

## How a path is judged

Stiffness is a percentage of fully set, and a column is the 180 cells across the path.

- **Level** is the percentage of cells that lie within 1.5 mm of the top of the forms.
- **Smooth** is the percentage of cells that have at most 30% of a fresh pour's gravel showing, and that lie within 0.25 mm of the cells in the next column and the next row.
- **A groove** from the jointer is 8 to 12 mm deep in level paste of stiffness 20 to 45, and shallower in stiffer paste. With its rims it spans at most 12 columns. One press cuts each row once, so lift the jointer to go deeper. It's a footprint, so it can slump, be trodden shut or be rubbed out.
- **A joint** is a column with at least 162 cells that lie 5 mm or more below the forms, whatever made them so. A panel is an unbroken run of the other columns.
- **Cracks** come as the shower begins, evenly spaced in their panel: none up to 200 columns, one up to 400, and two beyond that. They change no height and drain no rain.
- **A cell is ready** when its stiffness is at least 60 and under 95, and it has at most a tenth of a full film of water. The broom gives a ready cell grip, tears one that's too soft or wet, and leaves a harder one alone. A cell that's both soft and wet counts as too soft.
- **Grip is lost** when a cell is torn, or yields to the board or trowel working it, or to a sole that covers it. It can be swept again.
- **Rain runs out at the path's edges,** so a print or a groove that reaches one drains there.
- **A puddle** is a patch of at least 10 cells, joined side to side, that are each under more than 1 mm of water. The liters leave out the first millimeter of the water's depth in every cell, and count all the rest, even in a patch that's too small to be a puddle.
- **The score** is the mean of Level, Smooth and Grip, rounded down, less 10 for each crack and 1 for each tenth of a liter that's shown, and never below 0. "Less than 0.1" and "Not a single puddle" cost nothing.

## The rules

Each rule has what's **proved** of it, and then where that proof stops and it's **only tested**.

Two gaps are shared by all the tools and feet. It's only tested which cells are under each one. It's also only tested that the tool in hand does its own job, all along its stroke: what one rub of the trowel does is proved, for example, but not that dragging the trowel rubs.

**The paste**
- Proved: none is ever made or lost, and there's always exactly enough to fill the forms. It's poured fresh and never softens. A fully set cell never changes height again, whatever the player or a visitor does.
- Only tested: a pour has heaps and hollows.

**Footprints,** which include those of tires, leaves, the ball, the stick, the hand and the jointer
- Proved: a footprint displaces exactly as much paste as appears around it. Only cells under the foot sink, and only cells in its rim rise. It bares gravel only where it covers paste that yields to it.
- Proved: a print whose rim is short of room is made shallower all over, and isn't cut off. If the rim has room, the print gets all the depth that was worked out for it.
- Only tested: the shapes, and working out that depth. So it's only tested that a foot leaves any dent, that it sinks less in stiffer paste, and that a deep print does bare gravel.

**Pressure and stiffness**
- Proved: paste moves between two cells only if the pressure beats the present stiffness of both. If it does, all that was pushed moves, up to what one cell has and the other has room for.
- Proved: a tool changes no height unless its pressure beats that cell's stiffness. A tool that stays in the air doesn't change the paste, and nor does choosing one. Undo presses harder than any tool.
- Proved: left alone, paste moves in just two ways. A visitor's foot pushes it into a rim, with that visitor's pressure. Or it slumps down to the next cell under its own weight, and never overshoots.
- Only tested: the numbers, such as how hard a leaf presses and how steep a wall fresh paste holds.

**Working the surface**
- Proved: each push of the board or rub of the trowel works every cell under it that yields, just once. That sinks its gravel and brings up its water by a fixed rule. No other cell's gravel, water or grip changes.
- Proved: they only move paste to or from a cell that's under the tool, or in the roll in front of the board.
- Proved: the advice to try the trowel is given only when the paste at the tool's middle is too stiff for the board, and soft enough for the trowel.
- Only tested: the board carries heaps into hollows, and the trowel rubs out prints. A few long strokes of the board leave no comb along the rows, but a slanting one can leave a small comb. So are how far they move paste, how hard they work each cell, the streaks, and that the advice is given at all.

**Grip**
- Proved: a fresh pour has none, and time gives none. A cell gains it only from the broom, and only if it's ready. The broom moves no paste or water.
- Proved: under the broom, every ready cell gains grip, every one that's too soft or wet loses it, and a hard one keeps its grip and gravel as they are.
- Proved: a cell loses its grip if it yields to the board or trowel over it, or to a sole that covers it, however lightly. They take it from no other cell, not even in a rim.
- Proved: if the broom tears any cell, its reason is true of one of them.
- Only tested: that the reason reaches the advice, and that a tear bares gravel.

**Joints and cracks**
- Proved: the jointer only pushes paste from under its keel to its rims, and only where the paste yields to it.
- Proved: a column is a joint just when at least 162 of its cells lie 5 mm or more below the forms. The number of cracks is what the panels' lengths call for, none is in a joint, and another joint never adds one.
- Proved: there's no crack before the shower. From then on, the cracks are worked out from the finished heights alone.
- Only tested: a groove's depth and width, that it keeps to its column, and that cracks are evenly spaced in their panel.

**Undo**
- Proved: it changes nothing in the afternoon but heights, and only in cells that the mark changed. A mark is taken back once at most. While a tool is pressed, Undo changes nothing.
- Proved: pressing the board or the trowel ends the chance. Waiting doesn't, and nor does choosing a tool, or any other press that changes no height.
- Proved: Undo refuses a mark only if a cell that it would have to move has fully set, and then it moves none.
- Proved: Undo remembers each cell's height from before the mark, and never moves a cell away from its remembered height or past it. If the rims hold just what the dent lacks, every cell goes exactly there.
- Only tested: a mark is one whole press, so Undo takes back all of the last stroke and none of the one before.
- Only tested: the remembered heights stay right as time passes, so that the mark goes and visitors' prints stay. So is how much goes back once paste has slumped across a mark's edge.
- Only tested: the advice, that **Pour another** ends the chance, and that remembering a mark changes nothing else in the afternoon.

**The score**
- Proved: the sum is the one in "How a path is judged". A path whose Grip is 0 can't reach 85.
- Only tested: that the sum is given the gauges, cracks and liters that the page shows. So are the remarks, and that a whole afternoon at 200 cells a second can end with no crack and 65 or more.

**Time**
- Proved: no visitor's step is skipped, and no row of cells misses its turn to slump or to cure. Curing a row changes no height or gravel, adds no water, and leaves the other rows alone.
- Proved: once the shower has begun, **Call it a day** hurries nothing. Even in a hurry, a row cures by less than a second at a time.
- Only tested: that every cell does stiffen in its row's turn, sooner in the sun than in the shade, and more slowly under water. At any hour, a hurried path is as stiff as one that was waited for.

**The shower**
- Proved: the puddles are found as soon as the afternoon is over, and no sooner. By then every cell has set, and they're worked out from the finished heights. No puddle's surface is below the path's.
- Only tested: when the afternoon ends, and that each hollow fills to where it would spill, which is compared with a slow model.

No proof says that the game never hangs or crashes, and any index or range that the compiler can't prove is **checked at run time**. Nor do the proofs reach the picture or the controls. All of these are **only tested**:
- The gauges and the verdict count what they say, including the puddles and their liters.
- The advice leads to the jointer and then the broom, in time to use each.
- Inspect marks what it says, and the path and the verdict are the same with it on.
- The path is never mirrored, and Space presses a tool where it's drawn, whatever came before.
- The bars fit the window and keep clear of the path. test/bars.py tries their longest words in over a thousand windows, with fonts of 16, 20 and 24 px, with a mouse and with a touch screen. That's in Chromium with the Liberation typefaces, and other systems' may be a little wider.
- Visitors come, leave their tracks and go, and dogs fetch the ball. Only the ball brings anyone out in the rain. Dogs come and go out of sight, in windows up to about twice as long as they're wide.
- The picture shows the paste, its shadows, water and puddles, the joints, cracks and broom's ridges, the rain, the lawn, the tree, the board, the trowel, the ball and each kind of visitor. The page's text, keys and touch work, puddles wait for the rain, and the path outlasts a lost GPU.

The jointer and broom themselves, the frame around the window, the ripples, the gravel and other fine details of the picture have only been looked at. It has only been run on a software GPU.

## The code

It's all in site/src. Start with cement/slab.stet, the only module that can change a height, and then world.stet.

- **cement/** has the rules, on 480 by 180 cells of whole micrometers. They run on the CPU, where they can be proved.
- **visitors/** moves the dogs and the rest. They never touch the slab, and only report where their feet came down.
- **figures/** builds each visitor and tool from rods, which give both its picture and its long shadow.
- **paint/** has the shaders. There are no images or meshes. Slopes are drawn steeper, and figures' shadows shorter, than they really would be.
- last_mark.stet keeps the mark that Undo can take back, and undo.tests plays it in a world.
- score.stet and report.stet have the score and the advice, and afternoon.tests plays a whole game.
- game.stet runs the world and passes it the pointer and the keys, and app.stet, toolbar.stet and panels.stet are the page.

The page uses Stet's look, icons, tooltips and shortcuts. It leaves out the dialog, since a modal verdict would cover the puddles that it's about, and toasts, since the advice is one standing line that follows the state of the work. The verdict's three lines are a sum with nothing to sort or select, so they're a plain list and not a data table.
