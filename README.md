# Rescuing a Knitting Mistake

A page for practicing how to mend a dropped, twisted or reversed stitch without undoing the piece.
Choose a column of the swatch, release it down to the mistake, hook the live loop from the front or
the rear, pull each strand back through, and secure the loop. **Check my repair** sets your work
beside the pattern, and points out skipped strands and unnecessary unraveling.

There are eight lessons, and a **Coach** that gives the next step from wherever you've got to.
**Your own mistake** sets up a swatch like the one on your needles, or a mystery one, with a link to
post to your group. **Guide** shows what each fault looks like, and lists the keys. The browser
remembers which lessons you've passed, but a reload starts the open swatch over.

It's written in Stet, whose pages are experimental, and it has been tried only in Chromium. It has
no server. These commands need Node 22.15 or later.

    stet run --watch    # serves the page
    stet prove          # proves the claims
    stet test           # runs the tests, a few of them in Chromium
    stet release        # writes the site to site/dist

## The rules

- Each loose strand belongs to one row, and using it out of order leaves a visible fault.
- A knit stitch on one face is always a purl on the other.
- The repair passes only when every stitch matches and no loop is unsecured.

SPEC.md leaves the rest open, and these are the page's choices.

- "Front" and "rear" are where the hook enters the loop, as you hold the work. The front makes a knit
  on the face that you see, and the rear makes a purl. Lesson 5 allows only the front.
- A loop is secure on the needle or on a pin, and not on the hook. So a finished column that's still
  pinned passes, with a reminder.
- A loop that nothing holds runs down a row whenever you turn the work, or release or pull in another
  column. Nothing goes below row 1, the cast-on.
- A reversed stitch has to come out, but a twisted one can be turned on the hook. Undoing more than
  that, letting a loop run further, or redoing your own stitches is unnecessary unraveling. It's
  reported, and doesn't fail the repair. A move that you take back with Undo isn't counted.
- Unlike wool, the swatch shows a skipped strand on both faces, and its edge columns unravel just as
  the others do.

## What's proved

These hold for every swatch and every series of moves. The claims are in site/src/rules.

- A row's strand never makes two stitches in one column. A pull adds one stitch, made of the chosen
  strand, and a release undoes just the top one. Any loose strand can be pulled once the loop is on
  the hook.
- If two strands are used in the wrong order, or one is passed over, those rows are judged faulty and
  the repair doesn't pass.
- A stitch is a knit on one face exactly when it's a purl on the other. A pull from the front makes a
  knit on the face in view, and one from the rear makes a purl.
- A repair passes exactly when each column equals the pattern's and each loop is on the needle or a
  pin. A column is judged to have no faulty row exactly when it equals the pattern's.
- Neither turning nor work elsewhere changes a secured column. No move costs a column more than one
  stitch, and a refused move changes nothing.
- Every stitch that comes undone is counted once, and no repair can pass by undoing fewer than the
  debrief says were needed.
- The coach never advises a move that would be refused.

## What's only tested

- That the number "needed" is enough, and that the coach reaches a pass from any mess. The tests try
  each kind of mistake in each row of one column of each pattern, and generated swatches and moves.
- That the five patterns are the ones that their names say, and when a loose loop runs.
- All that's drawn or said: that faults show in the yarn on both faces, that purls are drawn as
  bumps, the charts, the debrief's figures and sentences, and the hints.
- The buttons, keys, dragging, Undo, links, saved progress and the fit on a phone.

The tips about real yarn are neither proved nor tested.

## The code

| In site/src | |
|-|-|
| rules/ | Stitches, columns, moves, the verdict and the coach. It has no vars or views |
| picture/ | Lays each row's yarn out in three dimensions, and paints it in layers of depth |
| course/ | The lessons, rehearsals and mysteries |
| words/ | The commentary, findings and hints |
| The rest | The page's state, which is mostly in bench.stet, and its views |

The page uses Stet's look, icons, dialog, toasts, tooltips, shortcuts and extra/undo. It leaves out
extra/data_table, since a knitting chart is a picture with nothing to sort; widgets/tabs, since
lessons are links and the arrow keys choose columns; and extra/zoomable, since the swatch always
fits, and dragging on it unravels.
