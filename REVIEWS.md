# Reviews

## 2027-01-08, at 360c075

I found four bugs, all in the page and none in the rules of the paste or of Undo.

### What I tried

- Twelve whole afternoons of random strokes, with about 570 Undos that moved paste. None panicked, lost paste or moved a set cell, and no Undo changed gravel, water or grip.
- Undo after eight kinds of mark, in fresh and stiffer paste, at once and 5 s later, on top of an earlier mark, and beside the board's heap.
- The jointer at both ends of the path and just beyond them, at stiffness 20 to 70.
- The page on a software GPU: over 100 window sizes, turning the window, a second afternoon by keyboard, letting go over a button, and 150 random steps. In plain Chromium, Z and Ctrl+Z with Caps Lock and with Shift.

### Bugs, worst first

**1. Turning a phone shows the player's writing mirrored.**
- Input: in a window of 844 by 390, write "FL" with the stick. Then make the window 390 by 844.
- Right: the same path, turned a quarter, so the letters can still be read. The stick is for writing "something that will last", and a real path can't be seen mirrored.
- Seen: the whole scene is reflected across its diagonal. The F and the L are mirror writing, however the phone is held.

**2. After Pour another, the keyboard presses the tool far from where it's shown.**
- Input: without touching the mouse, hold the right arrow for 3 s. Choose Call it a day with Enter, wait for the verdict, and choose Pour another with Enter. Press 4, Shift+Tab to the path, and press Space.
- Right: a handprint under the hand, which is drawn at column 24. README.md says that Space presses the tool.
- Seen: the print is made near column 384, where the last afternoon's tool was left. If an arrow is tapped first, the hand leaps there.

**3. Inspect's legend covers the path in small windows that are wider than they're high.**
- Input: in a window of 480 by 320, press I.
- Right: the bars keep clear of the path, as the last two tickets ask. README.md says that they need only a width and a height of 320 px.
- Seen: the legend and its button drop to a second row, and hide the top 24 px of the path's right half. The overlap is 10 px at 400 by 320, 33 px at 533 by 320, 13 px at 533 by 360 and 5 px at 533 by 375. It stays beside the verdict. With Inspect off, the sizes that are 320 px high fit.

**4. Space does nothing until the path has the focus, and no hint says why.**
- Input: load the page, press 4 and then Space.
- Right: a handprint, and the hint about the keys. README.md says that Space presses the tool, and that the hint shows "once an arrow, Space or Tab is used".
- Seen: no print and no hint, and Z then says "There's nothing to undo." Space is ignored in the same way just after Pour another. It works once an arrow has been pressed.

### For the owner to decide

README.md names both of these gaps, so I haven't counted them as bugs.

- **Should Undo leave this much of a scribble in a fresh pour?** The ticket says that the heights go back, but also that Undo changes no cell that the mark didn't. README.md says that "a trace can remain". On level paste of stiffness 10, I rubbed the stick to and fro over 60 columns in one press. After 11 strokes and an Undo 5 s later, 100 cells were no longer level. After 39 strokes and an Undo at once, 336 weren't, by up to 5.6 mm. Circling one spot 19 times left a lump of 9 mm. The advice says nothing, and the trowel is needed after all. One handprint or one straight stroke of the stick went back exactly.
- **Should one set cell keep a whole mark?** This is the question at the top of README.md. On the first afternoon, 97 s in, I drew the stick from column 100 to column 450. About 23 s later Undo said "That mark has set", though its shaded end was only at stiffness 66. The ticket says that there's no hurry.
