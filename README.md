# Paws in Wet Cement

You have one afternoon, a little over three minutes, to finish a freshly poured path in low autumn light. Dogs, bicycles, pigeons and falling leaves keep pressing their shapes into it. The sunny end sets first, and the end under the tree last. Then a shower shows where the puddles lie.

    stet run     # serves it at http://127.0.0.1:8080, for a browser that has WebGPU
    stet prove
    stet test    # takes a few minutes, since the page's tests draw in software

## What you can do

| Key | Tool | |
|-|-|-|
| 1 | Board | Drag it to shave the heaps and roll their paste into the hollows. It gives up early, as the paste stiffens. |
| 2 | Trowel | Rub out prints and sink the gravel. It works almost until the paste has set, and brings up water, which slows the set. |
| 3 | Stick | Write in the paste. |
| 4 | Hand | Leave a handprint. |
| 5 | Ball | Toss it on the lawn to lure a dog away, or on the path to see what happens. |

Any tool shoos a pigeon. **Call it a day** hurries on to the shower. The first afternoon is always the same, and each later pour is different.

## The rules

These are **proved**:
- No paste is ever made or lost. There's always exactly enough to fill the forms.
- A footprint displaces exactly as much paste as appears around it. Only cells under the foot sink, and only cells in its rim rise.
- `Slab.shift`, which makes every move, moves paste between two cells only if the pressure beats the present stiffness of both. If it does, all that was asked for moves, up to what one cell has and the other has room for. A foot, the board and the trowel each change no cell that their own pressure doesn't beat.
- Paste never softens, and a fully set cell never changes height again, whatever the player or a visitor does.
- By the time that there are puddles, every cell has set.
- Working a cell that yields sinks its gravel and brings up its water by a fixed rule, and does nothing to one that doesn't yield.

These are **only tested**:
- Feet really do leave dents, which are shallower in stiffer paste. The proofs would allow a foot that moved nothing.
- The board carries heaps into hollows, the trowel rubs out prints and works the cells under it, and steep wet paste slumps.
- Sunny paste sets before shaded paste, and water slows it.
- Puddles fill to where they would spill, which is compared with a slow model. The gauges and the verdict count what they say.
- Visitors come, leave their tracks and go, and dogs fetch the ball.
- The picture shows the paste, its shadows, water and puddles, the rain, the lawn, the tree, the board, the trowel, the ball and each kind of visitor. The page's text, keys and touch work, and the path outlasts a lost GPU.

The ripples, the gravel and other fine details of the picture have only been looked at. It has only been run on a software GPU.

## The code

It's all in site/src. Start with cement/slab.stet, the only module that can change a height, and then world.stet.

- **cement/** has the rules, on 480 by 180 cells of whole micrometers. They run on the CPU, where they can be proved.
- **visitors/** moves the dogs and the rest. They never touch the slab, and only report where their feet came down.
- **figures/** builds each visitor and tool from rods, which give both its picture and its long shadow.
- **paint/** has the shaders. There are no images or meshes. Slopes are drawn steeper, and figures' shadows shorter, than they really would be.
- game.stet runs the world, and app.stet, toolbar.stet and panels.stet are the page.

The page uses Stet's look, icons, tooltips and shortcuts. It leaves out the dialog, since a modal verdict would cover the puddles that it's about, and toasts, since the advice is one standing line that follows the state of the work.
