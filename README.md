# Curves from Whole Stitches

This is an interactive essay for new programmers at a knitwear factory, on why a drawing can't simply be scaled. A machine knits only whole stitches and rows, so every count is rounded. In another yarn or size, those errors add up until a sleeve no longer fits its armhole.

The sleeve is short, symmetrical and knitted from the hem up, so it only narrows. The essay talks about it in these words:

- A **slope** is one of the six straight stretches of the sleeve's edge, lettered A to F from the hem up.
- A **step** takes some stitches off each edge. It comes at the end of its **interval**, which is the rows that lead up to it. A **program** lists a piece's steps, from the stitches that are cast on to those that are cast off.
- The **cap** is the sleeve's curved top, slopes B to F. The **seam** joins it to the body's armhole.
- The **sample** is the reader's sleeve as it's first knitted: in 5.0 mm stitches, with no shrinkage, in size M.
- An **order** asks for that sleeve in some stitch size, shrinkage and garment size. Its program is written by one of two **methods**, which are scaling the sample's program and starting from the drawing.
- A **mark** points out a slope that's too flat for the machine, or was in the sample.

The reader drags the sleeve's corners, and then spreads a slope's steps by hand (chapter 1), sets the machine's limits (2), changes the order (3), repairs the seam by altering the cap (4), and adds a cuff and downloads the program (5).

## Running it

The essay is a web page with no server, written in Stet. You need Stet, and Node 22.15 or later. Stet's pages are experimental, and this one has only been tried in Chromium.

    stet run --watch    # serves it at http://127.0.0.1:8080
    stet test           # runs the tests, some of them in Chromium
    stet prove          # proves the claims
    stet release        # writes the site to site/dist

Try this on a fresh page:

1. In chapter 3, move "Garment size" to L. The page says "It doesn't fit. The cap is 10 mm too short, and will pull."
2. In chapter 4, press "Fit it for me". Slope C gains a row, and the seam fits.
3. In chapter 5, press "Download the program". You get sleeve.txt, which warns that the scaled sleeve is still too small. It begins:

       Sleeve. Size L, in 5.0 mm stitches that shrink by 0%.
       Scaled from the sample's program. Then altered.
       Sleeve cap 248 mm, armhole 255 mm.
       It fits. A difference of 7 mm can be eased away.
       The seam fits, but the sleeve is off its drawing.
       Hem width 410 mm, drawn 439 mm.
       Sleeve length 270 mm, drawn 282 mm.

       Cast on 82 stitches.

       Slope A: 7 stitches in 31 rows
         Knit 4 rows, then take 1 off each edge (80 left).

## What's proved, and what's only tested

The knitting is proved: every program adds up, keeps to the machine's limits, is evenly spaced and has the right marks, whatever the reader chooses. Each rule below that's proved begins with **Proved**, and the others are only tested.

The proofs stop at the values that site/src/rules returns. What the page passes in is only tested, and so are its words, pictures, controls and download. So are the seam's two lengths, whether they fit, and the amounts that scaling multiplies by.

The tests compare scaling, the seam and the repair with plain models, and knit generated downloads from their words alone. Layout is tested at a few sizes of screen, and touch only in Chromium's emulation.

It's proved that writing a program, moving a corner or a step, redrawing a slope, lengthening or shortening one, and adding a cuff can't panic. Elsewhere, an index or a sum may be checked only as it runs, and a failure would end that event or blank that view. A test uses the page at random to look for one.

## The rules

The figures are a teaching model, and not any factory's.

### Every program

- The machine has two limits, each from 1 to 4: the most stitches in a step, and the fewest rows between steps.
- **Proved:** No step exceeds either limit.
- **Proved:** Starting stitches minus all decreases equal the finishing stitches, which are at least two. The intervals and any cuff add up to the rows.
- **Proved:** Every slope is evenly spaced. Its intervals differ by at most a row and its steps by at most a stitch, and no step is over half a row or half a stitch from its exact share. A step takes several stitches only if there's no room for another step.
- **Proved:** Every sleeve and its body get a program, with any machine, order and method. Their seam may not fit.
- **Proved:** The stitches on the needles at each slope, and the steps that are done by each row, add up to the program's.
- Every chapter follows the current sleeve and machine, and chapters 3 to 5 follow the order. Nothing is saved, so a reload starts over.

### Dragging

- A corner pushes along those in its way. An arrow key moves the focused corner by a whole stitch or row, so only a drag can move it by less. There's an Undo for the sleeve, but no redo.
- **Proved:** No corner leaves the drawing board.
- A drag of a corner, or of a knob in chapter 3, is a preview. The whole page follows it, but it's a change only when it's let go. An interrupted touch calls it off, and so does Escape for a corner.
- A corner that's let go less than a pixel from where it began stays exactly where it was, with nothing to undo.
- A swipe up or down from any slider's knob or track only scrolls the page. A finger moves a slider once it has gone further sideways than up or down. A tap on the track does nothing, but a click of the mouse moves the knob there.

### The exercise

- Chapter 1's exercise is on the slope that's knitted, and says so if that's a replacement. Its steps start bunched, and it's set only if that's worse than the even spacing.
- Each slope and machine has its own attempt, which waits for the reader to come back. "Start over" can't be undone.
- **Proved:** A step that's moved lands on the nearest row that leaves room for the others. Only intervals change, so the slope keeps its stitches, rows and limits.
- **Proved:** An attempt is solved just when its intervals are within a row of each other, and its worst step is no further from the line than the even spacing's. An uneven one, which can be closer where steps are of two sizes, is never praised. It's called closer just when its worst step is closer, before any rounding.
- Only a solved attempt is shown as success, whether or not the answer has been revealed.

### Orders and the seam

- A stitch is 72% as tall as it's wide. Washing takes half as much off its width as off its height, and both methods try to allow for that. Each size is the sample's drawing, larger or smaller by 6% at a time.
- **Proved:** An order is knitted on the chosen machine, in its own yarn. Its washed stitch, by which everything is measured, and its resized drawing are right to the whole micron.
- Scaling multiplies and rounds each step and the cast-off, and then spaces each slope's totals evenly again. It does so for any order but the sample's own, even one whose ratios come to 1.
- **Proved:** In the sample's own order, both methods give the same program, marks and all.
- **Proved:** Starting from the drawing puts a piece's edge within half a row and half a stitch of every corner, unless a slope is marked or altered. Nothing bounds how far off any other program is.
- **Proved:** A count that's shown in hundredths rounds to its nearest whole number, so 2.498 is shown as 2.49.
- On paper, the armhole is as long as the cap. The seam is measured as it's knitted, from the underarm to the shoulder, and fits if its sides, each rounded to the millimeter, are within 8 mm.
- With a fresh page's sleeve and machine, starting from the drawing fits at least 95% of all orders, and scaling fits fewer than half.

### Marks

- **Proved:** A slope that the machine can't knit is marked, and the nearest one replaces it. No knittable slope ends closer, measured on the fabric. The nearest may add rows, give up stitches or do both, and the knitting above moves with it.
- **Proved:** The only other mark is on a slope that was too flat in the sample, when that's scaled to another order. It keeps the sample's own counts.
- **Proved:** "Redraw" makes its slope the nearest one, and the other five keep their stitches and rows. It's refused just when the top would leave the board.
- A slope that can't be knitted is a red line, and the nearest is green dashes. On the drawing boards, the red line is the drawing's own, before any rounding. Chapter 5's table says "nearest", and the download says "the nearest to".
- A mark from the sample is a hollow blue line along the slope as it's knitted before any alteration. The table says "from the sample", and the download says "scaled from the sample's replacement for", with the sample's counts.
- A slope may have both kinds, and then its green dashes are inside the blue. The table's notes go "nearest, from the sample, altered".
- **Proved:** Neither an alteration nor a cuff changes which marks a slope has.
- A mark starts at its slope's foot, so it stands on a cuff, and moves when a slope below is altered. The pictures zoom out to keep it in view.
- The captions of chapters 3 to 5 explain each kind just when their picture has it, without moving the sliders. Chapters 3 and 4 show the cap and the armhole, and chapter 5 shows the whole sleeve.

### The repair

- **Proved:** A program starts with no alterations. They never change the cast-on, slope A or the body, and the cap is measured afresh after each.
- **Proved:** "Lengthen" adds a row to one slope, up to 20 more than it began with. It never gives stitches back.
- **Proved:** "Shorten" takes a row from one slope. If the machine couldn't knit what's left, it takes the machine's fewest rows between steps instead, and gives up only the stitches that it must, which are cast off at the top. It's refused just when it would leave no rows.
- **Proved:** "Fit it for me" always ends, and leaves a seam that fits or changes nothing. It leaves one that already fits alone.
- "Fit it for me" goes on from the reader's alterations, a press at a time, and stops as soon as the seam fits. Of the slopes whose button is enabled, it shortens the one that's most too tall if the cap is too long, and else lengthens the one that's most too short. It compares washed heights with the order's drawing, in microns and with the sign, and a tie goes to the slope nearer the hem. It gives up only if the presses run out, and says so until the next change.
- **Proved:** Each of the sleeve's four measurements is taken after washing, and rounded to the millimeter, halves up. It's flagged just when it's over 8 mm from the drawing's rounded figure.
- A flag says how far over or under its measurement is. If the seam fits even so, the page says that the sleeve is off its drawing.
- A slope is altered while its stitches or rows differ from those it began with. In chapter 4 it's purple, with its letter on the cap. If it's marked too, the purple is just outside the mark, and the letter is past the mark's end. The seam stays in view of the buttons.
- Chapters 1 to 3 show no alterations, and all of chapter 5 does. It says "Then altered.", as does the download, and the table and the download name the altered slopes.
- "Take out the alterations" restores chapter 3's program. So does any change of sleeve, machine, order or method, for good. Choosing a cuff, or what's already chosen, keeps them.
- A preview only hides the alterations, and disables chapter 4's buttons. A drag that's called off keeps them, and so does a corner or a knob that's dragged away and let go where it began.

### The cuff

- A cuff is 0, 4, 8, 12 or 16 rows, and isn't scaled. The choice starts at 0, which is no cuff, and stays when anything else changes.
- **Proved:** The cuff is knitted first, and no stitch comes off within it.
- **Proved:** Its rows come out of slope A, and no other slope changes. The underarm, the total stitches and rows, the seam, the measurements and the body stay as they were, and it isn't an alteration.
- **Proved:** The sleeve gets the longest cuff, up to the chosen one, that leaves a slope A that the machine can knit. That may be none, as it always is if slope A is too flat already.
- The page warns when the cuff is shorter than was chosen, and the chosen one comes back as soon as there's room.
- Only chapter 5 has the cuff, and shows the same one as a ribbed band in the picture, a first line in the table and a part before slope A in the download. Slope A's rows are then those above it. If that slope doesn't narrow, the cuff may take them all, and it's listed as 0 stitches in 0 rows.

### The download

- The download has the same program as chapter 5's picture and table, whose animation takes the steps in order.
- Under its first line, it says how the program was made, the seam's two lengths and chapter 4's verdict. All of its spaces are ordinary ones.
- Its warnings come next, just when the page has them and in the same words. The first is that the sleeve is off its drawing, with a line for each flagged measurement in chapter 4's order. The second is that the cuff was cut short.
- A program that doesn't fit can still be downloaded, and only then is the verdict beside the button. The warning that the sleeve is off its drawing goes there too.

## Known limits

- Chapter 2 lists the sleeve's flat slopes, but not the armhole's.
- "It fits" goes by the two whole lengths alone, even if points that should meet are far apart along the way.
- On a phone, a slope's marks can cover its neighbor's purple.
- The page overflows a touch screen that's 320 pixels wide.

## The code

In site/src, rules/ has the knitting, with no vars or views. workshop.stet, production.stet and alterations.stet hold the shared state, drawing/ turns pieces into pictures, and chapters/ has the essay.

A rule's tests are beside it, and share rules/fixtures.tests. The page's tests are in chapters/, in a file for each subject, and share chapters/helpers.tests. Spec functions and the tests' plain models look like copies of the code, but are kept apart from it so that one slip can't change both.

The page uses Stet's look, icons, extra/data_table and extra/undo. It leaves extra/zoomable, since a drag on these pictures mustn't pan them, and widgets/tabs, since the rows of buttons don't switch panels. It also leaves widgets/range_slider, which has two knobs, so each slider is the browser's own, inside chapters/slider.stet.
