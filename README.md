# Rescuing a Knitting Mistake

A page for practicing how to mend a dropped, twisted or reversed stitch without undoing the piece.
Choose a column of the swatch, release it down to the mistake, hook the live loop from the front or
the rear, pull each strand back through, and secure the loop. **Check my repair** sets your work
beside the pattern, and points out skipped strands and unnecessary unraveling.

There are eight lessons, and a **Coach** that gives the next step from wherever you've got to.
**Your own mistake** copies the chart, side and mistakes of the knitting on your needles, or sets up a
mystery swatch, with a link to post to your group. **Steps for my needles** lists the repair of your own
knitting, to copy or print. **Guide** shows what each fault looks like, and lists the keys. The browser
remembers which lessons you've passed, and a tab keeps each repair that you begin until it's closed.

It's written in Stet, whose pages are experimental, and it has been tried only in Chromium. It has
no server. These commands need Node 22.15 or later.

    stet run --watch    # serves the page
    stet prove          # proves the claims
    stet test           # runs the tests, a few of them in Chromium
    stet test --scripts # also checks Back, the marks' contrast and the printout, with Python 3.10
    stet release        # writes the site to site/dist

## The rules

- Each loose strand belongs to one row, and using it out of order leaves a visible fault.
- A knit stitch on one face is always a purl on the other.
- The repair passes only when every stitch matches and no loop is unsecured.
- Following a rehearsal's steps exactly, on the swatch as described, always passes, with no move
  refused, no loop running and no stitch wasted.
- A rehearsal's link opens exactly the knitting that was described.
- Every link that the page has ever given out opens the same swatch as it did, mysteries included.
- A mistake 0 rows down leaves rows 1 to 9 of its column, and every other column, as they'd be without it.
- While the browser stores your repairs, coming back to an exercise never shows an older one than you
  left, and never saves one over it. The one exception is going Back through another page of the same
  host, which is under Limits.
- Scrolling the form, or pressing outside it, never changes or loses what you've entered.

SPEC.md leaves the rest open. The owner has settled these.

- A skipped strand shows on both faces, so that it can't be missed, though in wool it floats across one.
- A finished column passes on a pin.
- Taking a twisted stitch right out is waste, since it can be turned on the hook.
- What Undo takes back isn't waste.
- A repair lasts until its tab closes, even once it has passed.
- Your own knitting is a chart, the side that faces you, and at least one mistake, at most one to a
  column. With two in a column, the form says so and won't begin. A rehearsal earns no tick.
- A mistake in your own knitting is 0 to 8 rows below the needle, and 0 is row 10. There, a reversed or
  twisted stitch is "on the needle". A dropped one is "just off the needle": it has no ladder yet, and
  runs as any loose loop does. Lessons and mysteries have no mistake in row 10.
- The chart always shows the right side. Pressing a square swaps knit and purl, and pressing a number
  swaps its row or column. A chart that equals a named pattern has that name, and any other is "Your
  chart". Editing it keeps the mistakes.
- A swipe that scrolls the form changes nothing, wherever it starts. A tap or a sideways drag sets a slider.
- A press outside the form leaves it open. Cancel and Escape close it, and throw away what was entered.
  A press outside the Guide or the steps closes them.
- "Stitches from the right" counts as you hold the work, so on the wrong side stitch 3 is column 7.
  Changing the side turns the knitting over, and mistakes keep their columns.
- The left and right arrows move a slider's knob the way that they point. Up raises its number, and down
  lowers it.
- A rehearsal's link that's cut short anywhere after its first "=" gets the damaged-link notice.
- The same knitting has the same saved repair, however it was entered, and different knitting never
  shares one. Knitting that's described from its other side has its own.
- **Steps for my needles** are for the knitting as described, whatever you've done since, and only a
  rehearsal has them. They never turn the work, count stitches from your right, and call knit and purl
  as you see them. They pin every dropped loop, and then mend each stitch from your right to your left.
  The hook goes in from the side that the first strand needs, and again only when the side changes.
  Copied or printed, they give the side facing and any edge warning.
- With the wrong side facing, and only then, the steps' introduction ends by matching each faulty stitch
  to its column, from your right: "On the swatch, stitch 2 is column 8, and stitch 6 is column 4."
- The read-out shows what each row should be on the face in view. On a phone of 390 by 800, that fits
  on one screen with the swatch and the hook and pull buttons.
- An unsecured loop's finding says to pin it, and a skipped strand's button calls it skipped.
- When a column's only twisted stitch is its live loop, in any row, the finding says "It's the live loop
  already, so twist it open on the hook."

These are the page's choices.

- "Front" and "rear" are where the hook enters the loop, as you hold the work. The front makes a knit
  on the face that you see, and the rear makes a purl.
- A hook that's in a loop turns with the work, so the front becomes the rear and the rear the front.
  Choosing the other side puts it in again, and no loop runs.
- Lesson 5 allows only the front. After a turn, a pull is refused until the hook is in from the front
  again. A twist is allowed from either side.
- A loop is secure on the needle or on a pin, and not on the hook. The debrief sends a pinned loop to the
  needle once its column matches the pattern, and until then says that it's safe where it is.
- A loop that nothing holds runs down a row whenever you turn the work, or release or pull in another
  column. Nothing goes below row 1, the cast-on.
- A reversed stitch has to come out, but a twisted one can be turned on the hook. Undoing more than
  that, letting a loop run further, or redoing your own stitches is unnecessary unraveling. It's
  reported, and doesn't fail the repair.
- The debrief lists unsecured loops first, by column. Then come each column's faults, by their lowest
  row, and last the notes that aren't faults.
- A twist below the live loop counts as a second one even if that row's finding is for something graver,
  such as a reversed stitch. That column has to be released anyway.
- Undo reaches back to the first move, and takes back Start over too.
- After a reload, or however you come back to an exercise in the same tab, it has its latest repair and
  all of its Undo, with no column chosen. If Back or Forward shows a page that the browser had kept, and
  its repair is still the latest, it's just as you left it. A new tab starts afresh.
- A repair that was saved when the moves had other effects is dropped. Ticks are kept.
- Dragging the live loop down releases each loop that the pointer passes, and nothing for a skipped row.
- Columns 1 and 9 ladder like the rest. So for a mistake there, the form and the rehearsal warn that a
  real edge comes undone in loops of two rows, and is mended differently. A mystery gives no such
  warning, which would give away where its mistake is.
- An address that has `lesson`, `mystery`, `knitting`, `pattern`, `stitch`, `column` or `down`, but from
  which no exercise can be read, opens lesson 1 and says so. The notice stays until a link or button
  opens an exercise. If one can be read, it opens with no notice. Other parameters are ignored.
- A rehearsal's link is `?knitting=` and 28 letters or digits. Copying it leaves out any other parameter.
  The first links, with `pattern`, `stitch`, `column` and `down`, still open, with their saved repairs.
  Their `down` is still 1 to 8, since none was given out with 0.
- A new mistake is dropped 3 rows down, in the first free stitch from your right. Sending the form with
  the knitting that's already open starts its repair over, which Undo takes back.
- A dropped stitch keeps its place when the steps count stitches.
- In the steps, a loop that's just off the needle is pinned with the other dropped loops, and goes onto
  the needle in its turn. A twisted stitch on the needle has no strand to pull, so it's hooked from the
  front, as the coach does.
- On a narrow screen, what the chosen column should be is also shown down the swatch's right edge.
- Mysteries use only the first five patterns, and not 1×1 or 2×2 rib, so that their links still hold.
- A lesson is ticked when you check a repair of it that passes, and then stays ticked.

## Limits

The owner knows of these, and has left them as they are.

- A mystery has no edge warning, even when its mistake is in column 1 or 9.
- If the browser won't store a repair, the page says nothing, and a reload loses what wasn't stored.
- A double click on a mistake's bin can remove two mistakes.
- Choosing a pattern replaces the chart, even one that was entered by hand.
- A mystery's link that's cut short can open another mystery, with no notice.
- Large text on a phone makes the tools' labels overlap.
- A move in one tab makes the pages that other tabs had kept for Back load afresh, which loses an unsent
  form there.

This one is Chromium's, and is the one known exception to the rule about coming back.

- Say that you go from here to some other page of the same host, then to another site, and then here
  again, and do more. If you then go Back through them all, you can get the older repair, and a move saves
  over the newer. That other page keeps an old copy of the tab's storage alive, and this one can't tell.

## What's proved

These hold for every swatch and every series of moves. They're about the page's swatch and not real
yarn, whose edges are mended differently. Three things that they all rely on are only tested:

- That the page shows what the rules work out, and that each button and key does what it says.
- That the pattern's stitches are the chart's, with a purl for each dot and a knit for each blank.
- That the page never stops with an internal error.

**Moves** (rules/swatch.stet, column.stet and stitch.stet)

- A fresh swatch has just the mistakes that were asked for, at most one to a column, and just the dropped
  loops are off the needle. A mistake in row 10 leaves the stitches below it, and every other column, as
  they'd be without it.
- A row's strand never makes two stitches in one column. A pull adds one untwisted stitch, made of the
  chosen strand, and a release undoes just the top one. A twist changes only the live loop's twist.
  Going onto the hook, a pin or the needle changes no stitch.
- A loop ends up on what it was moved to, stays on the hook through a pull or a twist, and is loose
  after a release or once the hook has left. Nothing else changes what holds it.
- A stitch is a knit on one face exactly when it's a purl on the other. A pull from the front makes a
  knit on the face in view, and one from the rear makes a purl.
- Once the hook is in a loop, only putting it in again changes which stitch it will make on the right
  side. Turning the work doesn't. Where only the front is allowed, every pull makes a knit on the face
  in view.
- A loose loop above the cast-on runs one row exactly when the work is turned, or another column is
  released or pulled. Neither turning nor work elsewhere changes a secured column.
- A move is refused only if it's impossible, isn't allowed in the lesson, or would change nothing. So
  any loose strand can be pulled once the loop is on the hook, from a side that the lesson allows. A
  refused move changes nothing.

**The verdict** (rules/verdict.stet, unraveling.stet and words/findings.stet)

- A repair passes exactly when each column equals the pattern's and each loop is on the needle or a
  pin. A column is judged to have no faulty row exactly when it equals the pattern's.
- If two strands are used in the wrong order, or one is passed over, those rows are judged faulty and
  the repair doesn't pass. Each faulty row is given the right kind of fault.
- Every stitch that comes undone is counted once, and any beyond those "needed" count as unnecessary.
  No repair can pass by undoing fewer than were needed. Where the hook may go in from either side, that
  many is enough.
- The note "Move it to the needle" is chosen exactly when a loop is pinned and its column equals the
  pattern's.
- For a fault that a column has, "It's the live loop already" is chosen exactly when that fault is a
  twist, and the live loop is the only twisted stitch. "Release until…" is never chosen for a column that
  the hook alone could mend. That each finding is given its own fault's advice, and the debrief's other
  findings, are only tested.

**The picture and the read-out** (picture/shape.stet and words/readout.stet)

- On either face, the shape chosen for a row is the pattern's stitch exactly when the row has no fault.
  The shape shows knit or purl and any twist, and is puckered exactly when the stitch is out of order.
  Drawing that shape as yarn, at the right height, is only tested.
- On either face, a row is read out as the pattern's stitch exactly when it has no fault. It's read out
  as a skipped strand, a loose strand or out of order exactly when the verdict says so. The words for
  a twisted or reversed stitch are only tested.
- What a row "should be" is the same as what it reads exactly when the row has no fault. Which word it
  is for a faulty row is only tested.

**Your own knitting** (rules/pattern.stet, and course/own.stet, code.stet, choice.stet and practice.stet)

- Swapping a square, row or column of a chart changes those squares and no others.
- A description is refused exactly when it has no mistake, or two in a column. Otherwise its chart and
  side are kept, and no mistake is lost, moved or added. That "Rows below the needle" and "Stitches from
  the right" put a mistake in the right row and column to begin with is only tested.
- For your own knitting, the edge warning is chosen exactly when a mistake is in column 1 or 9.
- The code in a rehearsal's link reads back as exactly that knitting, and anything shorter reads as
  nothing. Getting the code into and out of the address is only tested.
- Two rehearsals' repairs are saved under the same name exactly when they have the same chart, side and
  mistakes.

**The steps** (rules/steps.stet and steps_plan.stet)

- For any chart, side and mistakes, following the steps passes, with every loop on the needle, no move
  refused, no loop running and no stitch wasted. Each pull takes the lowest loose strand, and makes the
  knit or purl that it names. No step can turn the work.
- Their order, that "1 of 4" starts at 1, their words, that stitches are counted from the right edge for
  the side that's facing, and the sentence that matches stitches to columns, are only tested.

**Undo, saving and ticks** (course/attempt.stet, bench.stet, workbag.stet and app.stet)

- Each move is made in the chosen column, by the rules above. Choosing a column, checking and going back
  to work leave the swatch and its Undo history alone.
- Undo takes back just the last move or Start over, however many came before. It brings back the whole
  swatch as it was, with its counts of stitches undone.
- After every move, Undo and Start over, the page asks the browser to save, which it may refuse. Replaying
  a repair's moves gives the same swatch. That the latest moves are the ones saved, and that they come
  back under the right exercise, is only tested.
- A check earns a tick exactly when a lesson's repair passes, and no tick is recorded unless a check has
  just earned it. That the tick is then recorded and shown, for the lesson that's open and no other, is
  only tested.
- Saving a repair can't give a tick or take one away. The page's own code stores only ticks and repairs.

The proofs about when the page saves or ticks rely on Stet's experimental model of a page.

**The coach** (rules/coach.stet)

- The coach has no more advice exactly when every column matches and is on the needle.
- It never advises a move that would be refused or would make a loop run, a release in a column with no
  wrong stitch, or a pull that doesn't make the pattern's next stitch. Nor does it advise twisting an open
  loop, putting an unmended column on the needle, or taking the hook out of another column.
- That following it ends in a pass, and wastes no stitch, is only tested.

## What's only tested

- That the coach reaches a pass from any mess, and that "needed" is enough in lesson 5. The tests try
  each kind of mistake in each row of one column of each pattern, generated swatches and moves, and
  swatches whose every column is botched. Where only the front is allowed, they also try botched
  columns, and series of three moves.
- That the seven patterns are the ones that their names say, and each lesson's mistakes.
- That lessons and mysteries have no mistake in row 10, and that the debrief never says "There was nothing
  wrong with it" of a column that had a mistake.
- That old links open the same swatches. The tests try all 1,080 of the first rehearsals, and compare
  2,005 mysteries with what the earlier page made of them. They also fix each mistake's letter in a code.
- That Back and Forward find the latest repair. test/coming_back.py takes random walks through Chromium's
  history, by way of another site too.
- That scrolling the form changes nothing. The tests swipe from each kind of control, at several slants,
  on an emulated phone. The sliders rely on a style that Firefox doesn't have.
- That the steps print whole, in black on white. test/steps_print.py reads a PDF of the longest list.
- That the yarn shows each purl, twist, skipped strand and change of order. The tests measure every
  stitch of generated botched swatches, in each pattern and generated charts, on both faces.
- That the debrief rings each fault on the swatch, and gives it a dark square and its symbol on the
  chart. All five kinds are compared with answers worked out by hand, at both edges and on both faces.
- That the findings are in order. They're compared with a plain walk up each column of generated
  botched swatches.
- That the page shows what the rules say. Six careless repairs are made on the page and on a plain
  swatch, and the yarn, read-out, rings, charts, figures and findings are compared.
- That the rings, the chart's symbols and the swatch's numbers stand out in light, dark and
  high-contrast colors. test/marks_stand_out.py measures their pixels in one debrief.
- The form, commentary, hints, warnings, buttons, keys, dragging, links (also damaged ones), saved ticks and
  repairs (also from two tabs at once) and the fit on a phone.

The yarn's colors and the tips about real yarn are neither proved nor tested.

## The code

| In site/src | |
|-|-|
| rules/ | Stitches, columns, moves, the verdict, the coach and the steps for real needles. It has no vars or views |
| picture/ | Lays each row's yarn out in three dimensions, and paints it in layers of depth |
| course/ | The lessons, rehearsals and mysteries, a rehearsal's link, and one attempt at any of them |
| words/ | The commentary, read-out, findings, hints and the steps' wording |
| The rest | The page's state, which is mostly in bench.stet, and its views |

The page uses Stet's look, icons, dialog, toasts, tooltips, shortcuts and list_keys. It leaves out
extra/undo, since that keeps whole swatches and the saved steps already serve; extra/data_table, since
a knitting chart has nothing to sort or type, and its numbers are buttons; widgets/tabs, since lessons
are links and the arrow keys choose columns; widgets/range_slider, since it has two thumbs; and
extra/zoomable, since the swatch always fits, and dragging on it unravels.
Repairs aren't kept in a storage.slot, as the ticks are, since the prover can't see where a slot writes.
