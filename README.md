# Paws in Wet Cement

This is a game for the browser. You have one afternoon, a little over three minutes, to finish a freshly poured path in low autumn light. Dogs, bicycles, pigeons and falling leaves keep pressing their shapes into it while it sets. Then a shower shows where it cracks and where the puddles lie, and the path gets its score.

## Start it

Run this in the project's folder, and open http://127.0.0.1:8080 in a browser that has WebGPU.

    stet run

## Play a first afternoon

The clock runs from 3:00 pm to 7:00 pm. The sunny end sets first, and the end under the tree last. A line of advice says what the paste needs next.

1. **Level the path.** The board is already in your hand. Drag it from end to end a few times, and watch Level rise.
2. **Smooth it.** A bicycle comes by at about 3:35. Take the trowel and rub the whole path, tracks and all.
3. **Cut two joints.** Take the jointer, and drag it right across the path a third of the way along, and again at two thirds. Press I to see whether a crack would still come, and cut again if it would.
4. **Sweep it.** From about 4:30, Inspect shows in green where the paste is stiff and dry enough. Take the broom and sweep what's green, following it toward the tree.
5. **Wait for the shower,** or choose **Call it a day** to hurry on to it. During that hurry, only the ball brings a new visitor.

**Pour another** then begins a new path. The first afternoon is always the same, and each later one is different. Nothing outlasts a reload or a new pour, not even the chance to undo.

## The controls

| Key | Button | What it does |
|-|-|-|
| 1 | Board | It shaves the heaps and rolls their paste into the hollows. It gives up early, as the paste stiffens. |
| 2 | Trowel | It rubs out prints and sinks the gravel, almost until the paste has set. It brings up water, which slows the set. |
| 3 | Stick | It writes in the paste. |
| 4 | Hand | It leaves a handprint. |
| 5 | Ball | It lures a dog away if you toss it on the lawn, and dents the path if you toss it there. |
| 6 | Jointer | It cuts a straight groove across the path, down the column where you pressed it. |
| 7 | Broom | It gives grip to paste that's ready. |
| I | Inspect | It shows what's too high, too low or ready for the broom, the joints, and where cracks would come. It changes nothing, and starts off with each pour. |
| Z or Ctrl+Z | Undo | It takes back the last mark. |

Drag a tool with the mouse or a finger. Any tool shoos a pigeon. A tool lifts by itself if you leave the window, open the browser's menu or lose the picture.

You can also move the tool with the arrow keys, and Space presses it just where it's drawn. While a button has the focus, Space presses that button instead. A frame around the window and a hint about these keys show once you use an arrow, Space or Tab, until the next click.

## How a path is judged

**The score** is the mean of Level, Smooth and Grip, rounded down. It loses 10 for each crack and 1 for each tenth of a liter of rain that's shown, and is never below 0. "Less than 0.1" and "Not a single puddle" cost nothing.

The path is a grid of 8 mm cells, 480 columns long and 180 rows across, between wooden forms. Each gauge is a percentage of those cells, rounded down. A cell's stiffness is a percentage of fully set.

- **Level** counts the cells that lie within 1.5 mm of the top of the forms.
- **Smooth** counts the cells that show at most 30% of a fresh pour's gravel, and also lie within 0.25 mm of their neighbors in the next column and the next row.
- **Grip** counts the cells that the broom has swept while they were ready. A cell is ready when its stiffness is at least 60 and under 95, and it has at most a tenth of a full film of water. The broom leaves a harder cell alone, and tears one that's too soft or too wet. One that's both counts as too soft. A cell loses its grip when it's torn, or yields to the board or the trowel over it, or to a sole that covers it, however lightly. It can be swept again.
- **A joint** is a column with at least 162 cells that lie 5 mm or more below the forms, whatever made them so. The jointer's groove is 8 to 12 mm deep in level paste of stiffness 20 to 45, and shallower in stiffer paste. With its rims it spans at most 12 columns. One press cuts each row once, so lift the jointer to go deeper. Like any print, a groove can slump, be trodden shut or be rubbed out.
- **Cracks** come as the shower begins, evenly spaced in each panel, which is an unbroken run of columns that aren't joints. A panel has none up to 200 columns, one up to 400, and two beyond that. They change no height and drain no rain.
- **A puddle** is a patch of at least 10 cells, joined side to side, that are each under more than 1 mm of water. Rain runs out at the path's edges, so a print or a groove that reaches one drains there.
- **The liters** leave out the first millimeter of the water's depth in every cell. They count all the rest, even in a patch that's too small to be a puddle.

The first afternoon can be played without a browser too. This calls it a day at once, and the first line of its answer ends with "94 puddles, holding 1.6 liters of rain."

```sh
stet eval site/src/report.stet <<'END'
var world = World(1); world.call_it_a_day(); while world.puddles is none { world.step() }; Report.on(world).puddles
END
```

## Undo

A **mark** is what the stick, the hand or the jointer does from one press to its lift, even if you change tools on the way. A press that changes no height isn't one. Undo puts the paste of the last mark's rims back into its dent, and costs no points.

- **You have one chance.** Only the last mark can be undone, just once, and there's no redo. There's no hurry until the paste sets, but pressing the board or the trowel ends the chance, even on the lawn.
- **Undo never reaches paste that has set.** Once a cell that it would move has fully set, the whole mark stays, even if its other end is soft.
- **Only heights go back,** and only in cells that the mark changed. The gauges and Inspect follow them. Bared gravel and lost grip still need the trowel and the broom.
- **The afternoon isn't rewound.** Prints that visitors or the ball have left since stay, even on top of the mark, as deep as they were made, though never below the ground.
- **Slumping within the mark goes back too.** Paste that has slumped across its edge stays there, and the difference is spread evenly over the dent or the rims. So in a very soft pour a trace can remain, as at the end of a groove, and a heavy scribble can leave lumps of several millimeters for the trowel.
- **The tool in hand stays the same,** and while it's pressed, Undo is ignored.
- **If no mark can be taken back,** nothing changes, and the advice says why for three seconds or until the next press. Beside the verdict there's no advice and no Undo button.

## The window

A window that's taller than it's wide shows the scene turned a quarter clockwise, with the sunny end at the top and the tree on the right. It's never mirrored, and the pointer and the arrows take a tool where they point on the screen.

The window has to be at least 320 px wide and 320 px high, or 400 px high if it's taller than it's wide. The browser's default font can be from 16 to 24 px. Within those limits, the bars and Inspect's legend stay in the window, clear of the path and of each other, whatever they say. Their words grow with the font as far as there's room, and are never smaller than they are at 16 px.

## What is proved

Run `stet prove`, and the compiler proves these rules for every game that could be played.

**The paste.** None is ever made or lost, and there's always exactly enough to fill the forms. It's poured fresh and never softens. A fully set cell never changes height again, whatever the player or a visitor does.

**Pressure.** Paste moves between two cells only if the pressure beats the present stiffness of both. Then all that was pushed moves, up to what one cell has and the other has room for. A tool changes no height unless its own pressure beats that cell's stiffness, and Undo presses harder than any tool. Choosing a tool, or moving it in the air, doesn't change the paste. Left alone, paste moves in just two ways. A visitor's foot pushes it into a rim, with that visitor's pressure, or it slumps down to the next cell under its own weight, and never overshoots.

**Footprints.** These include the prints of tires, leaves, the ball, the stick, the hand and the jointer. A footprint displaces exactly as much paste as appears around it. Only cells under the foot sink, and only cells in its rim rise. It bares gravel only where it covers paste that yields to it. If the rim has room, the print gets all the depth that was worked out for it, and if not, it's made shallower all over and isn't cut off.

**The board and the trowel.** Each push or rub works every cell under the tool that yields, just once, which sinks its gravel and brings up its water by a fixed rule. No other cell's gravel, water or grip changes. They only move paste to or from a cell that's under the tool, or in the roll in front of the board. The advice to try the trowel is given only when the paste at the tool's middle is too stiff for the board, and soft enough for the trowel.

**Grip.** The broom, the board, the trowel and each sole follow the rules for grip above, and take it from no other cell, not even in a rim. Nothing but the broom gives grip, so a fresh pour has none. The broom moves no paste or water, and if it tears any cell, its reason is true of one of them.

**Joints and cracks.** Which columns are joints, and how many cracks there are, follow the rules above. No crack is in a joint, and another joint never adds one. There's none before the shower, and from then on they're worked out from the finished heights alone.

**Undo.** It changes nothing in the afternoon but the heights of the mark's cells, once at most, and nothing while a tool is pressed. The board and the trowel end the chance, while waiting, choosing a tool and any other press that changes no height don't. It refuses a mark only if a cell that it would move has set, and then moves none. It remembers each cell's height from before the mark, and never moves a cell away from that height or past it. If the rims hold just what the dent lacks, every cell goes exactly there.

**The score.** The sum is the one above, and a path whose Grip is 0 can't reach 85.

**Time.** No visitor's step is skipped, and no row of cells misses its turn to slump or to cure. Curing a row changes no height or gravel, adds no water, and leaves the other rows alone. Even in a hurry, a row cures by less than a second at a time. Once the shower has begun, **Call it a day** hurries nothing.

**The shower.** The puddles are found as soon as the afternoon is over, and no sooner. By then every cell has set, and they're worked out from the finished heights. No puddle's surface is below the path's.

## What is only tested

The tests take about ten minutes, since the page's are drawn in software. They need Chromium and Python.

    stet test --scripts

No proof says that the game never hangs or crashes, and any index or range that the compiler can't prove is checked at run time. No proof reaches the picture or the controls. Every rule above that isn't listed as proved is only tested, and so are these.

- **The tools.** Only tests check which cells are under each tool and foot, and that the tool in hand does its own job all along its stroke. What one rub of the trowel does is proved, for example, but not that dragging the trowel rubs. Nor is how far the board and the trowel move paste, how hard they work it, or their streaks. A few long strokes of the board leave no comb of ridges along the rows, but a slanting one can leave a small comb.
- **The paste.** A pour has heaps and hollows. A foot leaves a dent of its own shape, and sinks less in stiffer paste. A deep print or a tear bares gravel. Numbers such as a leaf's pressure, or the steepest wall that fresh paste holds, are only tested too.
- **Undo.** The proofs leave out that a mark is one whole press, that its remembered heights stay right as time passes, and that remembering them changes nothing else.
- **Time.** Every cell does stiffen in its row's turn, and at any hour a hurried path is as stiff as one that was waited for.
- **The verdict.** Each hollow fills to where it would spill, as in a slow model. The score is given the figures that the page shows, and has a remark to suit. A whole afternoon at 200 cells a second can end with no crack and a score of 84.
- **The advice.** It leads to the jointer and then the broom in time to use each. It does suggest the trowel, and says why the broom tore the paste.
- **The visitors.** They come, leave their tracks and go, and dogs fetch the ball. Only the ball brings anyone out in the rain. Dogs come and go out of sight, in windows up to about twice as long as they're wide.
- **The picture.** It shows the paste with its shadows, water, joints, cracks and ridges, the lawn, the tree, the rain, the board, the trowel, the ball and each visitor. Puddles wait for the rain, and the path outlasts a lost GPU. The other tools, the window's frame and fine details such as ripples and gravel have only been looked at. It has only been run on a software GPU.
- **The bars.** test/bars.py tries their longest words in over a thousand windows, with fonts of 16, 20 and 24 px, with a mouse and with a touch screen. It uses the Liberation typefaces, and others may be a little wider.

## The code

The program is in site/src. Start with cement/slab.stet, the only module that can change a height, and then world.stet.

- **cement/** has the rules of the paste, in whole micrometers. They run on the CPU, where they can be proved.
- **visitors/** moves the dogs and the rest. They never touch the slab, and only report where their feet came down.
- **figures/** builds each visitor and tool from rods, which give both its picture and its long shadow.
- **paint/** has the shaders. There are no images or meshes. Slopes are drawn steeper, and figures' shadows shorter, than they really would be.
- worker.stet has the table of tools, last_mark.stet keeps the mark for Undo, and score.stet and report.stet have the score and the advice.
- game.stet runs the world and passes it the pointer and the keys. The page is app.stet, toolbar.stet and panels.stet, and site/style.css describes its four layouts.
- A module's tests are beside it. They share the helpers in cement/samples.tests and play.tests, and afternoon.tests plays whole games. **page/** has the tests that play the page.

The page uses Stet's look, icons, tooltips and shortcuts. It leaves out the dialog, since a modal verdict would cover the puddles that it's about, and toasts, since the advice is one standing line that follows the state of the work. The verdict's three lines are a sum with nothing to sort or select, so they're a plain list and not a data table.
