# Reviews

## 2027-01-08, at 360c075

I found four bugs, all in the page and none in the rules of the paste or of Undo.

### What I tried

- Twelve whole afternoons of random strokes, with about 570 Undos that moved paste. None panicked, lost paste or moved a set cell, and no Undo changed gravel, water or grip.
- Undo after eight kinds of mark, in fresh and stiffer paste, at once and 5 s later, on top of an earlier mark, and beside the board's heap.
- The jointer at both ends of the path and just beyond them, at stiffness 20 to 70.
- The page on a software GPU: over 100 window sizes, turning the window, a second afternoon by keyboard, letting go over a button, and 150 random steps. In plain Chromium, Z and Ctrl+Z with Caps Lock and with Shift.

### Bugs, worst first

**1. Turning a phone shows the player's writing mirrored.**
- Input: in a window of 844 by 390, write "FL" with the stick. Then make the window 390 by 844.
- Right: the same path, turned a quarter, so the letters can still be read. The stick is for writing "something that will last", and a real path can't be seen mirrored.
- Seen: the whole scene is reflected across its diagonal. The F and the L are mirror writing, however the phone is held.

**2. After Pour another, the keyboard presses the tool far from where it's shown.**
- Input: without touching the mouse, hold the right arrow for 3 s. Choose Call it a day with Enter, wait for the verdict, and choose Pour another with Enter. Press 4, Shift+Tab to the path, and press Space.
- Right: a handprint under the hand, which is drawn at column 24. README.md says that Space presses the tool.
- Seen: the print is made near column 384, where the last afternoon's tool was left. If an arrow is tapped first, the hand leaps there.

**3. Inspect's legend covers the path in small windows that are wider than they're high.**
- Input: in a window of 480 by 320, press I.
- Right: the bars keep clear of the path, as the last two tickets ask. README.md says that they need only a width and a height of 320 px.
- Seen: the legend and its button drop to a second row, and hide the top 24 px of the path's right half. The overlap is 10 px at 400 by 320, 33 px at 533 by 320, 13 px at 533 by 360 and 5 px at 533 by 375. It stays beside the verdict. With Inspect off, the sizes that are 320 px high fit.

**4. Space does nothing until the path has the focus, and no hint says why.**
- Input: load the page, press 4 and then Space.
- Right: a handprint, and the hint about the keys. README.md says that Space presses the tool, and that the hint shows "once an arrow, Space or Tab is used".
- Seen: no print and no hint, and Z then says "There's nothing to undo." Space is ignored in the same way just after Pour another. It works once an arrow has been pressed.

### For the owner to decide

README.md names both of these gaps, so I haven't counted them as bugs.

- **Should Undo leave this much of a scribble in a fresh pour?** The ticket says that the heights go back, but also that Undo changes no cell that the mark didn't. README.md says that "a trace can remain". On level paste of stiffness 10, I rubbed the stick to and fro over 60 columns in one press. After 11 strokes and an Undo 5 s later, 100 cells were no longer level. After 39 strokes and an Undo at once, 336 weren't, by up to 5.6 mm. Circling one spot 19 times left a lump of 9 mm. The advice says nothing, and the trowel is needed after all. One handprint or one straight stroke of the stick went back exactly.
- **Should one set cell keep a whole mark?** This is the question at the top of README.md. On the first afternoon, 97 s in, I drew the stick from column 100 to column 450. About 23 s later Undo said "That mark has set", though its shaded end was only at stiffness 66. The ticket says that there's no hurry.

## 2027-01-08, a second look, at 218c6e0

I looked where the review above didn't, and found three small bugs. None loses work or gets the verdict wrong. The code hasn't changed since that review, so its four bugs and two questions still stand.

### What I tried

- Ten random afternoons on later pours, three of them hurried, with tools changed in the middle of a press. No tool moved paste that was too stiff for it, only ready cells under the broom gained grip, and no paste was lost. The cracks and every puddle's depth matched models of my own.
- The 1,000 pours that can come second. One starts with a hollow that counts as a joint, which the rules allow.
- The visitors over 195 afternoons, with the ball tossed never, or up to ten times a second. A ball never lay for more than 13 s, there were never more than five dogs, and everyone left.
- The board in 16 directions, and grooves and handprints that reach an edge, which left no puddle.
- The built page in plain Chromium, on a software GPU: a whole game that scored 68, with ten lines of advice and its verdict in 32 window sizes. Also larger fonts, dense screens, two mouse buttons at once, letting go outside the window, two fingers, tooltips, and no WebGPU. The path outlasted a crash of the GPU's process. After a second crash, Chromium offered no GPU, and the page said that it needs one.

### Bugs, worst first

**1. With a larger font in the browser, the toolbar runs off both sides of the window.**
- Input: set Chromium's default font size to 24 px, and open the page in a window of 960 by 1000.
- Right: every button is in view. README.md says that the bars fit the window, and the ticket asks that Undo work by mouse and touch.
- Seen: 22 px of Undo's 116 are left, and "Call it a day" reads "Call". At 901 by 625, Undo is wholly out of the window. With a font of 20 px, the bar overhangs each side by 21 px at 820 by 1106, and by 16 px at 667 by 375. At 1280 by 720, both fonts fit.

**2. A slanting stroke of the board still leaves a small comb.**
- Input: at the start of the first afternoon, drag the board straight from column 380, row −20, to column 470, row 200, in one second. Wait 10 s.
- Right: a plain ridge. README.md says that the board "leaves no comb above the forms", as the ticket before this one asked.
- Seen: down column 400 from row 151, the cells stand 3.4, 6.4, 4.3, 6.9, 5.1, 7.2 and 4.7 mm above the forms. Of 90 single strokes across the path, 30 left a comb by the measure in board.tests, taken along columns as well as rows. Most teeth are under 1 mm. A stroke from column 140, row 200, to column 230, row −20, leaves a ridge that looks beaded in the picture.

**3. A good verdict is wider than the smallest window.**
- Input: earn "A path to be proud of", and make the window 320 by 320.
- Right: the panel fits. README.md says that the bars need only that size.
- Seen: it overhangs each side by 6 px. Its words and its button stay in view.
