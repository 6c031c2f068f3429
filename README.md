# Rescuing a Knitting Mistake

This is a web page for practicing how to mend a dropped, twisted or reversed stitch without undoing
the piece. It draws a swatch of 9 columns and 10 rows. You let a column unravel down to the mistake,
and hook each loose strand back through the live loop, which is the column's top stitch. A debrief
then compares your repair with the pattern.

There are three kinds of exercise:

- The eight **lessons** each add one idea.
- A **rehearsal** copies the knitting on your needles, which you describe under **Your own mistake**.
  **Steps for my needles** then lists its repair, to copy or print.
- A **mystery** is a swatch with random mistakes, which **Surprise me** sets up.

Each has a link that you can post to your group. The **Coach** gives the next move from wherever you've
got to, and the **Guide** shows what each fault looks like and lists the keys.

## Make a repair

You need Stet, and Node 22.15 or later. Stet's pages are experimental, and this one has been tried only
in Chromium. It runs wholly in the browser. From this folder, run:

    stet run --watch

1. Open http://127.0.0.1:8080/?lesson=1. A dropped stitch has left a ladder in the middle column.
2. Press the **5** under the swatch, to choose that column.
3. Beside "Hook", press **From the front**.
4. Beside "Pull a strand", press **7**, **8**, **9** and **10**, in that order.
5. Press **Onto the needle**, and then **Check my repair**.

The debrief says "Mended, without a stitch wasted". Stitches matching are "90 of 90", loops secured are
"9 of 9", and stitches undone are "0 (0 needed)".

Now press **Start over**, and repeat 2 to 5 without pressing **8**. The debrief says "Not mended yet",
and "Skipped strand in column 5, row 8".

## Rules that must always hold

- Each loose strand belongs to one row, and using it out of order leaves a visible fault.
- A knit stitch on one face is always a purl on the other.
- The repair passes only when every stitch matches and no loop is unsecured.
- Following a rehearsal's steps exactly, on the swatch as described, always passes, with no move
  refused, no loop running and no stitch wasted.
- A rehearsal's link opens exactly the knitting that was described.
- Every link that the page has ever given out opens the same swatch as it did, mysteries included.
- A mistake 0 rows down leaves rows 1 to 9 of its column, and every other column, as they'd be without it.
- While the browser stores your repairs, coming back to an exercise never shows an older one than you
  left, and never saves one over it. The one exception is going Back through another page of the same
  host, which is under [Limits](#limits).
- Scrolling the form, or pressing outside it, never changes or loses what you've entered.

## The other rules

### Moves

- "Front" and "rear" are where the hook enters the loop, as you hold the work. The front makes a knit on
  the face that you see, and the rear makes a purl.
- A hook that's in a loop turns with the work, so front and rear change places. Choosing the other side
  puts it in again, and no loop runs.
- Lesson 5 allows only the front. After a turn, a pull is refused until the hook is in from the front
  again, but a twist is allowed.
- A loop that nothing holds runs down a row whenever you turn the work, or release or pull in another
  column. Nothing goes below row 1, the cast-on.
- Dragging the live loop down releases each loop that the pointer passes, and nothing for a skipped row.
- Undo reaches back to the first move, and takes back Start over too.

### The swatch and the read-out

- A skipped strand shows on both faces, so that it can't be missed, though in wool it floats across one.
  Its button calls it skipped.
- The read-out shows what each row of the chosen column should be, on the face in view. A narrow screen
  repeats that down the swatch's right edge. On a phone of 390 by 800, it fits on one screen with the
  swatch and the hook and pull buttons.

### The debrief

- A loop is secure on the needle or on a pin, so a finished column passes on a pin. The debrief says to
  pin a loop that's loose or on the hook. It sends a pinned loop to the needle once its column matches
  the pattern, and until then says that it's safe where it is.
- A reversed stitch has to come out, but a twisted one can be turned on the hook. Undoing more than that,
  letting a loop run further, or redoing your own stitches is unnecessary unraveling, unless Undo takes
  it back. It's reported, and doesn't fail the repair.
- When a column's only twisted stitch is its live loop, in any row, the finding says "It's the live loop
  already, so twist it open on the hook." A lower twist counts as a second one even if its row's finding
  is for something graver, since that column has to be released anyway.
- Unsecured loops are listed first, by column. Then come each column's faults, by their lowest row, and
  last the notes that aren't faults.

### The form for your own knitting

- Your knitting is a chart, the side that faces you, and at least one mistake, at most one to a column.
  With two in a column, the form says so and won't begin.
- The chart always shows the right side. Pressing a square swaps knit and purl, and pressing a number
  swaps its row or column. Editing it keeps the mistakes. A chart that equals a named pattern has that
  name, and any other is "Your chart".
- A mistake is 0 to 8 rows below the needle, and 0 is row 10. There, a reversed or twisted stitch is "on
  the needle". A dropped one is "just off the needle": it has no ladder yet, and runs as any loose loop
  does. Lessons and mysteries have no mistake in row 10.
- "Stitches from the right" counts as you hold the work, so on the wrong side stitch 3 is column 7.
  Changing the side turns the knitting over, and mistakes keep their columns.
- A new mistake is dropped 3 rows down, in the first free stitch from your right.
- Columns 1 and 9 ladder like the rest. So for a mistake there, the form and the rehearsal warn that a
  real edge comes undone in loops of two rows, and is mended differently.
- A tap or a sideways drag sets a slider, and a swipe that scrolls the form doesn't, wherever it starts.
  The left and right arrows move the knob the way that they point. Up raises its number, and down lowers
  it.
- Cancel and Escape close the form, and throw away what was entered. A press outside leaves it open,
  though that closes the Guide or the steps.
- Sending the form with the knitting that's already open starts its repair over, which Undo takes back.

### Steps for my needles

- Only a rehearsal has steps. They're for the knitting as described, whatever you've done since. Copied
  or printed, they give the side facing and any edge warning.
- They never turn the work, and they call knit and purl as you see them. They count stitches from your
  right, dropped ones included.
- They pin every dropped loop, even one that's just off the needle. Then they mend each stitch and put it
  on the needle, from your right to your left.
- The hook goes in from the side that the first strand needs, and again only when the side changes. A
  twisted stitch on the needle has no strand to pull, so it's hooked from the front, as the coach does.
- With the wrong side facing, and only then, the introduction ends by matching each faulty stitch to its
  column, from your right: "On the swatch, stitch 2 is column 8, and stitch 6 is column 4."

### Links

- A rehearsal's link is `?knitting=` and a code of 28 letters or digits. Copying it leaves out any other
  parameter.
- The first links, which have `pattern`, `stitch`, `column` and `down`, still open, with their saved
  repairs. Their `down` is 1 to 8, since none was given out with 0. They and the mysteries use only the
  first five patterns, and not 1×1 or 2×2 rib.
- If an exercise can be read from an address, it opens with no notice, and other parameters are ignored.
  Of several, a code wins, then a first link, then a mystery, and then a lesson.
- An address that has `lesson`, `mystery` or any of those five parameters, but no exercise that can be
  read, opens lesson 1 and says so. That includes a rehearsal's link that's cut short anywhere after its
  first "=". The notice stays until a link or button opens an exercise.

### Saved repairs and ticks

- A repair lasts until its tab closes, even once it has passed. A new tab starts afresh.
- When you reload or come back to an exercise, it has its latest repair and all of its Undo, with no
  column chosen. If Back or Forward shows a page that the browser had kept, and its repair is still the
  latest, it's just as you left it.
- The same knitting has the same saved repair, however it was entered, and different knitting never
  shares one. Knitting that's described from its other side has its own.
- A repair that was saved when the moves had other effects is dropped, but ticks are kept.
- A lesson is ticked when you check a repair of it that passes, and then stays ticked between visits.
  A rehearsal or a mystery earns none.

## Limits

The owner knows of these, and has left them as they are.

- In Chromium, one route back can lose a repair. Say that you go from here to another page of the same
  host, then to another site, and then here again, and do more. If you go Back through them all, you can
  get the older repair, and a move saves over the newer. That other page keeps an old copy of the tab's
  storage alive, and this one can't tell.
- A move in one tab makes the pages that other tabs had kept for Back load afresh, which loses an unsent
  form there.
- If the browser won't store a repair, the page says nothing, and a reload loses what wasn't stored.
- A mystery has no edge warning, even when its mistake is in column 1 or 9, since that would give it away.
- A mystery's link that's cut short can open another mystery, with no notice.
- A double click on a mistake's bin can remove two mistakes.
- Choosing a pattern replaces the chart, even one that was entered by hand.
- Large text on a phone makes the tools' labels overlap.

## What's proved

Stet's prover shows that these hold for every swatch and every series of moves. They're about the page's
swatch and not real yarn. They all rely on three things that are only tested: that the page shows what
the rules work out and each button and key does what it says, that the pattern has a purl for each dot of
the chart and a knit for each blank, and that the page never stops with an internal error.

- **Moves** (rules/swatch.stet). A fresh swatch has just the mistakes that were asked for, and one in
  row 10 spoils nothing else. A move is refused only if it's impossible, isn't allowed in the lesson, or
  would change nothing, and then it changes nothing. A pull adds just one untwisted stitch, a release
  undoes just the top one, and a twist changes only the live loop. The hook makes knits and purls, and
  loose loops run, as the rules above say. A loop stays on what holds it until it's moved or released, or
  the hook leaves it. Neither turning nor work elsewhere changes a secured column. A strand never makes
  two stitches in a column, and a knit on one face is a purl on the other.
- **The verdict** (rules/verdict.stet). A repair passes exactly when every stitch matches and every loop
  is secure. A column has no faulty row exactly when it matches, and each faulty row is given the right
  kind of fault. So strands that are skipped or out of order always fail.
- **Waste** (rules/unraveling.stet). Every stitch that comes undone is counted once, and any beyond those
  "needed" count as unnecessary. No repair can pass by undoing fewer. Where the hook may go in from either
  side, that many is enough.
- **Advice** (words/findings.stet). "Move it to the needle" is chosen exactly for a pinned, mended column.
  Twisting at once is advised exactly for a twist in the live loop that's the column's only one. "Release
  until…" is never chosen for a column that the hook alone could mend. The advice's words, that each
  finding gets its own fault's advice, and the other findings are only tested.
- **The picture** (picture/shape.stet). On either face, a row has the shape of the pattern's stitch exactly
  when it has no fault. The shape shows knit or purl, any twist, and whether it's out of order. Drawing
  that shape as yarn, at the right height, is only tested.
- **The read-out** (words/readout.stet). On either face, a row reads as what it should be exactly when it
  has no fault. It's called skipped, loose or out of order exactly when it's judged so. The words for a
  twisted or reversed stitch, and what a faulty row should be, are only tested.
- **The form** (rules/pattern.stet, course/own.stet and practice.stet). Swapping squares changes no others.
  A description is refused exactly when it has no mistake, or two in a column, and is otherwise kept
  whole. The edge warning is chosen exactly for a mistake in column 1 or 9. That the sliders put a mistake
  in the right row and column is only tested.
- **Links** (course/code.stet and choice.stet). A code reads back as exactly its knitting, and anything
  shorter reads as nothing. Two rehearsals have the same name to save under exactly when they're the same
  knitting. Getting a code into and out of the address is only tested.
- **The steps** (rules/steps_plan.stet). For any knitting, following them passes, with every loop on the
  needle and no refusal, run, waste or turn. Each pull takes the lowest loose strand, and makes the knit or
  purl that it names. Their order, their words and how they number stitches and strands are only tested.
- **The coach** (rules/coach.stet). It has no more advice exactly when every column matches and is on the
  needle. It never advises a move that would be refused or make a loop run, a release in a sound column,
  or a pull that doesn't make the pattern's next stitch. Nor does it advise twisting an open loop, putting
  an unmended column on the needle, or taking the hook out of another column.
- **Undo** (course/attempt.stet). Each move is made in the chosen column, and Undo takes back just the last
  move or Start over, with its counts. Choosing a column, checking and going back to work leave the repair
  alone. Replaying a repair's history gives the same swatch.
- **Saving and ticks** (bench.stet, workbag.stet and app.stet). After every move, Undo and Start over, the
  page asks the browser to save. A check earns a tick exactly when a lesson's repair passes, and no other
  tick is recorded. The page's own code stores only ticks and repairs, and saving a repair can't change a
  tick. These proofs rely on Stet's experimental model of a page. That the latest repair is the one saved,
  that it comes back under the right exercise, and that a tick is then recorded and shown for the right
  lesson, are only tested.

## What's only tested

Tests try chosen and generated cases, so they can miss one. Besides what's named above, they check these.

- The coach reaches a pass from any mess and wastes no stitch, and "needed" is enough in lesson 5.
- The seven patterns are what their names say, and each lesson has the mistakes that it tells of. Lessons
  and mysteries have none in row 10.
- Old links open the same swatches. The tests try all 1,080 of the first links, and 2,005 mysteries.
- Back and Forward find the latest repair, in random walks through Chromium's history.
- Scrolling the form changes nothing, on an emulated phone. The sliders rely on a style that Firefox lacks.
- The yarn shows each purl, twist, skipped strand and change of order, on both faces.
- The debrief lists its findings in order, and marks each fault on the swatch and the chart. It never says
  "There was nothing wrong with it" of a column that had a mistake.
- The steps print whole, in black on white. The marks stand out in light, dark and high-contrast colors.
- The example above runs as shown. The form, commentary, hints, warnings, keys, dragging, damaged links,
  saving from two tabs at once and the fit on a phone work as described.

The yarn's colors and the tips about real yarn are neither proved nor tested.

## The code

    stet prove          # proves the claims
    stet test           # runs the tests, a few of them in Chromium
    stet test --scripts # also runs the scripts in test/, which need Python 3.10
    stet release        # writes the site to site/dist

| In site/src | What it has |
|-|-|
| rules/ | Stitches, columns, moves, the verdict, the coach and the steps. It has no vars or views |
| picture/ | The yarn, which is laid out in three dimensions and painted in layers of depth |
| course/ | The three kinds of exercise, their links, and one attempt at any of them |
| words/ | The commentary, read-out, findings, hints and the steps' wording |
| The rest | The page's views and its state, which is mostly in bench.stet |

In the code, *the steps* are the list for real needles, and a *history* is what Undo takes back and
what's saved. The top of workbag.stet says how a repair is found again after Back or Forward. The page
tests share page_helpers.tests, and the rules' tests share rules/helpers.tests.

The page uses Stet's look, icons, dialog, toasts, tooltips, shortcuts and list_keys. It leaves these out:

| Part | Why |
|-|-|
| extra/undo | It keeps whole swatches, and the saved history already serves |
| extra/data_table | A knitting chart has nothing to sort or type, and its numbers are buttons |
| widgets/tabs | Lessons are links, and the arrow keys choose columns |
| widgets/range_slider | It has two thumbs |
| extra/zoomable | The swatch always fits, and dragging on it unravels |
| storage.slot, for repairs | The prover can't see where a slot writes, so only the ticks use one |
