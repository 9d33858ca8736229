# Curves from Whole Stitches

An interactive essay for new knit programmers, on why a drawing can't simply be scaled. It's a web page with no server, written in Stet. Stet's pages are experimental, and this one has only been tried in Chromium.

Drag the yellow corners of a sleeve, or focus one and use the arrow keys. Escape calls a drag off. Then read on:

1. **Spread the steps** of one slope by hand, and reveal the even spacing.
2. **Set the machine's limits,** and see which slopes they rule out.
3. **Scrub the stitch size, shrinkage and garment size** until the cap no longer fits its armhole. Then start from the drawing, and compare.
4. **Repair the seam** by lengthening and shortening the cap's slopes, and measure what that costs.
5. **Choose a cuff, watch the program being knitted,** and download it.

To run it, you need Node 22.15 or later:

    stet run --watch    # serves it at http://127.0.0.1:8080
    stet test           # runs the tests, some of them in Chromium
    stet prove          # proves the claims
    stet release        # writes the site to site/dist

## The rules

### Proved

These are proved in site/src/rules. The first five hold for every program on the page, in any yarn, on any machine, whether it's scaled or not, after any alterations, and with any cuff. The *sample* is the sleeve of chapters 1 and 2, and an *order* is chapter 3's stitch size, shrinkage and garment size.

Several rules mention the seam. Working out its two lengths, and whether they're close enough to fit, is only tested.

- **Starting stitches minus all decreases equal the finishing stitches,** exactly. A piece always finishes with at least two.
- **The row intervals add up to the sleeve's rows,** counting a cuff as the first of them.
- **No step exceeds the machine's limits,** on the stitches that it takes or the rows that come before it.
- **A slope that the machine can't knit is marked, and the nearest one is knitted in its place,** until the reader alters it. No knittable slope ends closer, measured on the fabric. The only other marks are on the slopes that were too flat in the sample, when it's scaled to another order. Those keep the sample's own counts.
- **Every slope is evenly spaced.** Its intervals differ by at most a row and its steps by at most a stitch, and no step is more than half a row or half a stitch from its exact share. A step takes several stitches only if there's no room for another step. Where steps are of two sizes, an uneven spacing can still be closer to the line.
- **The reader's own spacing keeps its slope's stitches and rows, and the piece's machine limits.** A step that's moved lands on the nearest row that leaves room for the others, and only intervals change.
- **The exercise never praises intervals that differ by more than a row.** It's solved just when they're within a row, and the worst step is no further from the line than the even spacing's. An uneven spacing is called closer just when its worst step is closer, before any rounding. The words and color of each verdict are only tested.
- **Rounding doesn't pile up when you start from the drawing.** If no slope of a sleeve or a body is marked or altered, its edge passes within half a row and half a stitch of every corner of its drawing. Nothing bounds how far off any other program is, including a scaled one.
- **An order is knitted on the chosen machine, in its own yarn.** Its washed stitch and its resized drawing are right to the micron. That a scaled program allows for the order's size is only tested.
- **In the sample's own order, both methods give the same program,** marks and all.
- **"Redraw" makes its slope the nearest one, and leaves the other five** with the same stitches and rows. It's refused just when the top would leave the board.
- **Every sleeve that can be drawn gets a program, and so does its body,** with any machine, order and method. Their seam may not fit. Writing those programs can't panic, nor can moving a corner, moving a step or redrawing a slope. No corner ever leaves the drawing board.
- **Alterations never change the cast-on, slope A, the body or a mark.** A program starts with none, and the cap is measured afresh after each.
- **"Lengthen" and "Shorten" change one slope, just as [The repair](#the-repair) says,** and are refused just when it says. A slope keeps every stitch that its rows allow, and never gains one. No press that's allowed can panic.
- **"Fit it for me" always ends, and leaves a seam that fits or changes nothing.** It leaves one that already fits alone. Which buttons it presses, that it stops as soon as the seam fits, and that it gives up only when the presses run out are only tested.
- **Each of the four measurements is its length rounded to the millimeter, halves up,** and is flagged just when its two figures are over 8 mm apart.
- **No stitch comes off within a cuff,** which is the first thing knitted.
- **The cuff is the chosen one whenever slope A can spare its rows,** and else the longest shorter one that it can. A slope A that's too flat for the machine gets no cuff.
- **A cuff takes its rows from slope A, and changes no other slope.** The underarm, the tally, the seam, the four measurements and the body stay as they were, and each slope has the same marks and alterations. A program has no cuff until one is added, and adding it can't panic.
- **The counts behind the table and the animation add up:** the stitches on the needles at each slope, and the steps that are done by each row. That the animation takes the steps in the program's order is only tested.
- **A count that's shown in hundredths rounds to its nearest whole number.** So 2.498 is shown as 2.49, and never as a half.

### Only tested

The proofs stop at the values that site/src/rules returns. They say nothing about what the page passes in, or what it draws.

- That each chapter uses the current sleeve, machine and order, and that each exercise is as the reader left it.
- That alterations show only in chapters 4 and 5, and only on the program that they were made to: every change takes them out for good, and a drag hides them.
- That the choice of cuff stays, and shows only in chapter 5, whose picture, table and download have the same one. That the page says when it's shorter than was chosen.
- That each red line in chapters 3 to 5 can't be knitted, and that its green dashes are the nearest slope that can. One test measures the lines on the page, for generated choices, and checks that the table and the captions name each kind of mark just when it's drawn. Chapter 2's red lines are the drawing's own, before they're rounded to stitches.
- That a marked slope's purple is clear of its mark, for one repair at two sizes of screen. That the captions don't move the sliders, at 15 widths of screen.
- That the presses and "Fit it for me" do what a plain model of them does. That model chooses its button afresh at each press. The program chooses once, since no press can take a cap from too long to too short, which is tested on every machine in the coarsest yarn.
- That the seam is in view of chapter 4's buttons, at five sizes of screen.
- That the pictures, marks, figures, table and download show those programs. Three tests knit generated downloads from their words alone, with and without alterations and a cuff, and compare them with the table.
- That a download's method, lengths and verdict are those of the program in it, and agree with the page. One test measures the cap from the steps in generated downloads.
- That a download warns of a misfit, a sleeve that's off its drawing or a shortened cuff just when the page does, and in the same words.
- That dragging, keys, touch and undo work, and how a corner pushes the others along.
- That a swipe from a slider, or a drag of a corner or a knob that ends where it began, keeps the alterations. Touch has only been tried in Chromium's emulation, and not on a real phone.
- That scaling multiplies each step and the cast-off by the right ratio, and that the seam is measured as it's knitted. Both are compared with plain models.
- That the armhole is drawn as long as the cap, and whether the seam fits.
- That an exercise starts bunched, is set only if that's worse than the answer, and shows its verdict in the right words, whether or not the answer has been revealed. Only a solved one is shown as success.
- That with the classic sleeve and the first machine, starting from the drawing fits at least 95% of the orders that the sliders can make, and scaling fits fewer than half.

### Checked as it runs

Outside the calls that are proved not to panic, an index, a sum or a slider's range may be checked only at run time. If such a check failed, it would end that event or blank that view. A test uses the page at random to look for one.

## What the essay takes for granted

The brief left these open. They're a teaching model, and not any factory's figures.

- The sleeve is short, symmetrical and knitted from the hem up, so it only narrows. Its curve is six straight slopes.
- A step comes at the end of its interval. A machine has two limits, each from 1 to 4.
- The exercise is on the slope that's knitted, and says so if that's a replacement. Each slope and machine has its own attempt, which waits for the reader to come back to it.
- "Nearest" compares where two slopes end, so it may add rows, give up stitches or do both. With either method, the knitting above a marked slope moves with its replacement, and the sleeve's rows and finishing stitches are counted as they're knitted.
- A stitch is 72% as tall as it's wide. Washing takes half as much off the width as off the length, and both methods try to allow for it. Each size is the sample's drawing, larger or smaller in steps of 6%.
- Scaling multiplies and rounds each step and the cast-off, and then spaces each slope's totals evenly again, so that even the mistaken program can be knitted.
- On paper, the armhole is always as long as the reader's cap. The seam is measured from the underarm to the shoulder, and fits if its sides, each rounded to the millimeter, are within 8 mm.
- Nothing is saved, so a reload starts the essay over. There's no redo, nor an undo for "Start over".
- An arrow key moves a corner by a whole stitch or row, so only a drag can move it by less.

## The marks

- **A red line** is a slope that this program asks for and the machine can't knit, and **green dashes** are the nearest that it can. The table says "nearest", and the download says "the nearest to".
- **A hollow blue line** is a slope that was too flat in the sample, so that its replacement was scaled. It runs along the slope as it's knitted before any alteration, on the sleeve or the armhole. The table says "from the sample", and the download says "scaled from the sample's replacement for", with the sample's own counts.
- A slope may have both kinds, and then its green dashes are inside the blue. The table's notes go "nearest, from the sample, altered".
- Nothing is scaled in the sample's own order (5.0 mm, no shrinkage, M), so both methods have red and green lines alone there. Any other order is scaled, even if its ratios come to 1.
- The captions of chapters 3 to 5 explain each kind just when their picture has it. Only chapter 5's has slope A, and it has no armhole. On a narrow screen, chapter 3 keeps room for those words, so that its sliders stay still.

## The repair

Chapter 4 starts from chapter 3's program, by either method, and alters slopes B to F. The cast-on, slope A and the body never change.

- **"Lengthen"** adds a row, up to 20 more than the slope began with. It never gives stitches back.
- **"Shorten"** takes a row away. If the machine couldn't knit what's left, it takes away the machine's fewest rows between steps instead, and gives up only as many stitches as it must. Those are cast off at the top. It never leaves a slope no rows.
- Each press spaces the slope evenly again. A slope is altered while its stitches or rows differ from those it began with.
- **"Fit it for me"** goes on from the reader's alterations, a press at a time, until the seam fits. Of the slopes whose button is enabled, it shortens the one that's most too tall if the cap is too long, and else lengthens the one that's most too short. It compares a slope's washed height with its height in the order's drawing, in microns and with the sign, and a tie goes to the slope nearer the hem. If it runs out of presses, it changes nothing, and says so until the next change.
- **"Take out the alterations"** restores chapter 3's program. So does any change of sleeve, machine, order or method, for good. A drag that's called off keeps them, and so does choosing what's already chosen.
- **The four measurements** are each rounded to the millimeter, halves up, and one is flagged if its two rounded figures are over 8 mm apart. If the seam fits even so, the page says that the sleeve is off its drawing.
- Chapters 1 to 3 show no alterations, and all of chapter 5 does. A marked slope keeps its mark, which still shows the nearest slope. The table and the download say which slopes are altered.

The ticket for it left these open:

- While a corner is being dragged, chapters 4 and 5 show the dragged sleeve without alterations, and chapter 4's buttons are disabled. A drag that's let go less than a pixel from where it began is called off. So its corner stays exactly where it was, the alterations are kept, and there's nothing more to undo.
- Heights and measurements use the same washed stitch as the seam, which is in whole microns.
- A flag says in words how far over or under its measurement is. An altered slope is purple in chapter 4's pictures, and has its letter on the cap.
- A mark starts at the foot of its slope, so it moves when a slope below is altered. The pictures zoom out to keep it in view.
- Chapter 5 says "Then altered." on the page, as its download does.

Where a slope is both marked and altered, chapter 4's picture has its purple just outside the mark, and its letter past the mark's end.

## The sliders

- A swipe up or down that starts on any slider, on its knob or its track, scrolls the page and changes nothing else.
- A finger moves a slider only once it has gone further sideways than up or down. **A finger's tap on the track does nothing.** A click of the mouse moves the knob there.
- A knob that's dragged away, and let go on the setting where it began, keeps the alterations. A knob's drag is a preview, as a corner's is. The whole page follows it, the alterations are hidden and chapter 4's buttons disabled meanwhile, and the order changes when it's let go. If the touch is interrupted, the order goes back.

## The cuff

"Rows in the cuff", in chapter 5, is 0, 4, 8, 12 or 16. It starts at 0, which is no cuff.

- The cuff comes straight after the cast-on, and no stitch comes off within it. Its rows come out of slope A, whose stitches are spread evenly over the rows that are left. The underarm, the tally, the seam and the measurements don't change.
- It's a count of rows, and isn't scaled. The choice stays when the sleeve, machine, order or method changes.
- Choosing a cuff keeps the alterations, and isn't one. Chapters 1 to 4 and the body have no cuff.
- The picture, the table and the download always show the same cuff: as a ribbed band that's knitted first, as a first line, and as a part before slope A. Slope A's rows are then those above the cuff. With no cuff, none of them has one.
- If slope A can't spare the rows, the machine's limits come first, and the underarm stays. The sleeve gets the longest of the five cuffs that there's room for, which may be none, and the page and the download say so. Flutter's A is 16 stitches in 23 rows, and the first machine needs 12 rows for them, so a cuff of 12 becomes 8. The choice stays, and is knitted again as soon as there's room.

The ticket for it left these open:

- If slope A doesn't narrow, the cuff may take all of its rows. It's then listed as 0 stitches in 0 rows, with nothing to knit.
- A scaled slope A can have both the sample's mark and room for a cuff. It keeps the mark, which runs from the top of the cuff to the underarm.

## The download

A download leaves the page behind, so it has these under its first line, all in ordinary spaces:

1. How its program was made, the seam's two lengths and chapter 4's verdict. A program that doesn't fit can still be downloaded, and only then does chapter 5 show the verdict beside the button.
2. "The seam fits, but the sleeve is off its drawing.", just when chapter 4 says so, and then a line for each flagged measurement, in chapter 4's order. Chapter 5 has that sentence beside the button.
3. The page's warning that the cuff was cut short, just when there is one.

## Known limits

- Chapter 2 lists the sleeve's flat slopes, but not the armhole's.
- "It fits" goes by the two whole lengths alone, so it can stand under a seam whose points are far apart along the way.
- On a phone, a slope's marks can cover its neighbor's purple.
- The page overflows a touch screen that's 320 pixels wide.

## The code

In site/src, rules/ has the knitting, with no vars or views. workshop.stet, production.stet and alterations.stet hold the shared state, drawing/ turns pieces into pictures, and chapters/ has the essay.

It uses Stet's look, icons, extra/data_table and extra/undo. It leaves extra/zoomable, since a drag on these pictures moves a corner and mustn't pan them. It leaves widgets/tabs, since the rows of buttons change settings and don't switch panels. It leaves widgets/range_slider, which has two knobs, so each slider is the browser's own, inside chapters/slider.stet.
