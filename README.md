# Curves from Whole Stitches

An interactive essay for new knit programmers, on why a drawing can't simply be scaled. It's a web page with no server, written in Stet. Stet's pages are experimental, and this one has only been tried in Chromium.

Drag the yellow corners of a sleeve, or focus one and use the arrow keys. Escape calls a drag off. Then read on:

1. **Spread the steps** of one slope by hand, and reveal the even spacing.
2. **Set the machine's limits,** and see which slopes they rule out.
3. **Scrub the stitch size, shrinkage and garment size** until the cap no longer fits its armhole. Then start from the drawing, and compare.
4. **Watch the program being knitted,** and download it.

Nothing is saved, so a reload starts the essay over. To run it, you need Node 22.15 or later:

    stet run --watch    # serves it at http://127.0.0.1:8080
    stet test           # runs the tests, some of them in Chromium
    stet prove          # proves the claims
    stet release        # writes the site to site/dist

## The rules

These are proved in site/src/rules, for every outline, yarn and machine. The first three are claims on the types `Piece` and `Shaping`, so they hold for a scaled program and for the reader's own spacing too.

- **Starting stitches minus all decreases equal the finishing stitches,** exactly. A piece always finishes with at least two.
- **The row intervals add up to the sleeve's rows.**
- **No step exceeds the machine's limits,** on the stitches that it takes or the rows that come before it.
- **A slope is marked just when no allowed steps could knit it,** and the nearest one is knitted in its place. No knittable slope ends closer, by `distance_squared`. That this function measures distance on the fabric is only tested.
- **The even spacing is even.** Its intervals differ by at most a row and its steps by at most a stitch, and no step is more than half a row or half a stitch from its exact share.
- **Rounding doesn't pile up when you start from the drawing.** Unless a slope is marked, the piece ends within half a row of the drawing's top, and within half a stitch on each edge.

A proof says nothing about a call that panics, or about what's drawn. These are only tested:

- That the pictures, marks, figures, table and download show those programs, and that dragging, keys, touch and undo work.
- The sums for shrinking, resizing and scaling, the seam's lengths, and whether it fits.
- That a step goes where it's dragged, and that "Redraw" changes only its own slope.
- That with the classic sleeve and the first machine, starting from the drawing fits at least 95% of the orders that the sliders can make, and scaling fits fewer than half.

## What the essay takes for granted

The brief left these open. They're a teaching model, and not any factory's figures.

- The sleeve is short, symmetrical and knitted from the hem up, so it only narrows. Its curve is six straight slopes.
- A step comes at the end of its interval. A machine has two limits, each from 1 to 4.
- "Nearest" compares where two slopes end, so it may add rows, give up stitches or do both. The knitting above it moves with it, and the sleeve's rows and finishing stitches are counted as they're knitted.
- A stitch is 72% as tall as it's wide. Washing takes half as much off the width as off the length, and both methods try to allow for it. Each size is the sample's drawing, larger or smaller in steps of 6%.
- Scaling multiplies and rounds each step and the cast-off, and then spaces each slope's totals evenly again, so that even the mistaken program can be knitted.
- On paper, the armhole is always as long as the reader's cap. The seam is measured from the underarm to the shoulder, and fits if its sides are within 8 mm.

## The code

In site/src, rules/ has the knitting, with no vars or views. workshop.stet and production.stet hold the shared state, drawing/ turns pieces into pictures, and chapters/ has the essay.

It uses Stet's look, icons, extra/data_table and extra/undo. It leaves extra/zoomable, since a drag on these pictures moves a corner and mustn't pan them. It leaves widgets/tabs, since the rows of buttons change settings and don't switch panels.
