# Reviews

## 2027-01-08, of 88a3856

I found two bugs. Neither puts a wrong stitch or row in a program.

### What I tried

All of it was on the built page, in Chromium.

- About 3,300 random drags, keys, redraws, undos, settings, alterations and cuffs. After each, I compared the tally, seam, measurements, table and download with a separate model. They always agreed, and no mark left its picture.
- About 1,700 key presses in the exercise, checking its sums, limits and verdicts. None reached "Closer to the line".
- Changing the yarn and cuff during "Knit it", drags that are called off or brought back, touch, a double click on "Redraw", the browser's Back, and three widths of screen.
- A cap that fills the board, in the finest yarn and largest size, on the tightest machine. No change took over 25 ms, and nothing panicked.

Each case below starts from a fresh page.

### Bug 1: a scaled program calls a knittable slope too flat, and calls a slope the nearest that isn't

**Right answer.** SPEC.md says "A slope that can't be knitted is marked, along with the nearest one that can." The captions of chapters 3 and 4 say that "a red line is a slope too flat to knit, and green dashes are the nearest knittable one". README.md lets a scaled program keep the sample's marks, but what the page says of them should still be true. Each case shows that caption, and lists the slope as "(nearest)" in the table.

| Input | What the page does | Why it's wrong |
|-|-|-|
| At most 1 stitch in a step, size L | C's red and green lines are the same line. The download says "Slope C: 6 stitches in 12 rows, in place of 6 stitches in 12 rows, which was too flat in the sample". | The slope that's "too flat to knit" is the one that it knits. The sample's was 6 in 11. |
| At most 1 stitch in a step, size XS | C's red line is 5 stitches in 10 rows, and its green is 6 in 12. | The machine can knit 5 in 10, and does so as slope E of the same program. |
| At least 4 rows between steps, size 2XL | F's red line is 7 stitches in 5 rows. Its green is 8 in 12, which ends 26 mm away. | 6 in 8 can be knitted, and ends 12 mm away. |

It's common. By my model, over the four styles and every machine and order, about one in six of the seams that have a mark from the sample has a red line that can be knitted.

### Bug 2: after an arrow key, a drag that's let go where it began loses the alterations

**Input.** Focus the "Cap 2" corner, and press the up arrow once. Choose size L, and press "Fit it for me". C is altered, and the seam fits. Now drag that corner 30 pixels to the right, bring it back to the very same pixel, and let go.

**Right answer.** C stays altered. README.md says "A drag that's let go where it began changes nothing, so it keeps them." Without the arrow key, that's what happens.

**What the page does.** The corner goes from 179.6 mm up to 180, and the alterations are taken out: "It doesn't fit. The cap is 11 mm too short, and will pull." Undo brings back the corner, but not the alterations. A finger loses them too.

### For the owner to decide

These follow README.md, but could hurt a reader.

- **The download doesn't say that a cuff was cut short.** Choose Flutter, and a cuff of 12 rows. The page warns that it has 8. The file, which goes to the machine alone, just says "Cuff: 8 rows". Whether the cuff should be shortened at all is still open in README.md.
- **The download says "It fits" of a sleeve that's far off its drawing.** With 8.0 mm stitches, the hem is 496 mm against 414. Chapter 4 warns of that, but chapter 5 and the file don't.
- **A cuff lifts slope A's red line, and leaves it all of its rows.** Choose Flutter, at most 1 stitch in a step, 3.4 mm stitches and a cuff of 12 rows. The red line ends 7 rows above the underarm. The file says "13 stitches in 27 rows, in place of 24 stitches in 34 rows", where only the 27 leaves out the cuff.
- **One slip loses every alteration, with no warning.** Any change of sleeve, machine, order or method takes them out, and Undo doesn't bring them back.

## 2027-01-08, second review, of 2a50610

I found no new bug. The code hasn't changed since the first review, so its two bugs are still open.

### What I tried

All of it was on the released page, in Chromium, with phones and touch emulated. The first review checked the figures, so I looked at the pictures, the explanations and the controls.

- 1,000 random mixes of sleeve, machine, order, method, repair and cuff. The sleeve's staircases in chapters 4 and 5, and the stitches at a random row, always matched the table. Each slider's bar foretold its seam, and the last thread agreed with the verdict.
- In the same runs, every "rounds to" in the opening and chapter 3 was right, and so was each rounding in chapter 1.
- Pausing the knitting, making the sleeve shorter than that row, and making it longer again, by key, mouse and finger.
- Tab, Escape, the wheel and the right button during a drag, and a finger on each of the two boards at once. No drag was left stuck.
- The exercise's "Closer to the line", repeated Enter on a button that goes or is disabled, dark mode, and screens from 320 to 1,920 pixels wide.

### For the owner to decide

These follow README.md, but could hurt a reader. Each starts from a fresh page.

- **On a phone, scrolling past a slider can change the order and lose the alterations.** Choose size L, and press "Fit it for me". Then swipe straight up or down, from the middle of the "Washing shrinkage" track. The shrinkage jumps from 0% to 8%, the alterations go for good, and the cap is 17 mm too short. It's the first review's "one slip", but the reader only meant to scroll.
- **The armhole's flat slopes are never listed.** Choose Square top and at most 2 stitches in a step, and press "Redraw F that way". Chapter 3 still says "The sample's seam was already off its drawing, because of the machine's limits". Its link goes to chapter 2, which says "This machine can knit all six slopes." That happens in 24 of the 64 pairs of style and machine, once their marks are redrawn.
- **"It fits" can stand under a seam whose threads are mostly red.** Choose at most 1 stitch in a step and "Start from the drawing", and press "Fit it for me". 25 of the 31 threads are red, and points that should meet are up to 40 mm apart. The verdict and the download go by the two whole lengths alone.
- **Chapter 5 doesn't say what its red and green lines are.** With 3.0 mm stitches, F has them. A mark on slope A isn't in the pictures of chapters 3 and 4, so their captions don't explain it either.
- **Chapter 4's picture can still hide an alteration.** Choose Square top, at most 1 stitch in a step and at least 4 rows between steps, and press "Fit it for me". At 390 pixels wide, its neighbors' marks cover about three quarters of D's purple. In 9 of the random runs, all with moved corners, one letter covered most of another.
- **Two narrow screens are awkward.** At 568 pixels wide, drag "Stitch size" up from 5.0 mm. The verdict wraps, and the sliders jump 30 pixels under the finger. At 320, "Start from the drawing" sticks out, and the page is 20 pixels too wide.
