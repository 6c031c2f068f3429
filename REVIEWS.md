# Reviews

## 2027-01-08, of 8921bec

I tried the built page in Chromium 156, and found two bugs. Neither is in the moves, the verdict, the
coach or the steps.

### Bugs

**1. Back can bring up an old copy of a repair, and the next move then destroys the newer one.**

- Input, all in one tab:
  1. Open `?lesson=1`. Choose column 5, hook from the front, and pull row 7.
  2. Go to any other address by the address bar, and then to `?lesson=1` again, as when a link is
     pasted. The page says "Here's your repair as you left it".
  3. Choose column 5, pull rows 8, 9 and 10, and put the loop onto the needle.
  4. Press Back twice, which returns to `?lesson=1`.
  5. Press "Pin the loop", and reload.
- Right answer: after step 4, column 5 is mended. README.md says that "on coming back to an exercise in
  the same tab, its repair is as you left it", and that a repair lasts until its tab closes.
- What it did: after step 4, rows 8 to 10 are loose strands again, with no notice. A reload at that
  point brings the newer repair back. After step 5 it's gone for good: neither a reload nor Undo
  recovers the four moves of step 3. If step 1 makes no move, step 4 shows an untouched swatch with
  Undo disabled. A tick that was earned in step 3 is kept.

**2. The left and right arrow keys move "Stitches from the right" the wrong way.** This one is small.

- Input: press "Your own mistake", put the focus on "Stitches from the right", which is 5, and press the
  left arrow three times.
- Right answer: 8. This slider has 1 at its right end, so left is toward 9, as it is with the mouse. The
  arrows follow the screen on the swatch, and on a plain right-to-left slider in the same browser.
- What it did: it went to 2. The slider's knob and the mistake in the preview both moved to the right.
  The right arrow moves them left.

### For the owner to decide

These may be deliberate, but each could hurt someone. I saw each of them.

- **A mystery can teach an edge repair that's wrong for real yarn, and never says so.** `?mystery=4` has
  its one mistake in column 9, and five of mysteries 0 to 7 have one at an edge. README.md withholds the
  warning so as not to give the place away. Should the debrief give it?
- **A press just outside the form throws away all that was entered,** without asking. That can be a
  chart of 90 squares and nine mistakes. Should the form keep its draft?
- **If the browser stops storing a repair, the page says nothing,** as README.md allows. A reload then
  brings back an older repair, and calls it "your repair as you left it". A tick that can't be stored
  does get a notice. Should a repair get one too?
- **For a twisted stitch on the needle, the debrief says "Release until that row is the live loop".**
  It's the live loop already. Someone who releases a row is then told that they went "1 row lower than
  it had to". Should row 10 have its own sentence?

### Tried, and found right

- 74 random charts, on both sides, with one to nine mistakes 0 to 8 rows down. I compared the page with
  a separate model of README.md's rules, after up to 60 random moves: every column's read-out, the
  debrief's figures and the number of rings, and for a third of them a reload. The words of the
  steps mended each with no waste, and the coach reached a pass from each mess.
- The coach through all eight lessons and four mysteries, two of them with extreme seeds.
- The form: editing a chart into and out of a named pattern, nine mistakes, removing one, two in a
  column, changing the side, reopening it, and sending it twice and then Undo.
- A copied link, every cut of it after the "=", an old link with other parameters, and damaged links.
- Corrupt and blocked storage, and Undo after 5,001 moves, which took under half a second.
- Dragging by mouse and by touch, keys with a dialog open or a modifier held, a double click on Check,
  and the fit on a phone of 390 by 800.

I didn't try another browser, a screen reader or printing.

## 2027-01-08, a second look, of 60b10e4

The code is the same as above, so those two bugs still stand. I looked where that review didn't, in
Chromium 156, and found no new bug. Phones were emulated.

### For the owner to decide

I saw each of these. None breaks a rule in SPEC.md or README.md, but each could hurt someone.

- **On a phone, scrolling the form can change a mistake.** At 390 by 800, open "Your own mistake", and
  swipe up toward "Rehearse it" with a finger that lands near the right end of "Rows below the needle".
  The form scrolls, and 3 becomes 7. Unless that's noticed, the link and the steps are for other
  knitting. "Stitches from the right" went from 5 to 2 in the same way. A plain slider does this too, but
  these span the form, and have to be scrolled past. Should a swipe leave them alone?
- **A double click on a mistake's bin removes two mistakes.** Enter mistakes at stitches 2, 4 and 6, and
  double-click the first one's bin. Only stitch 6 is left, and the form has no Undo. Should it remove one?
- **One arrow key on "Pattern" wipes a chart that was entered by hand.** Swap row 3 and column 2, put the
  focus on "Pattern", and press the down arrow. The chart is plain stockinette, and neither the up arrow
  nor Ctrl+Z brings it back. Should "Your chart" stay in the list?
- **A mystery's link that's cut short opens another mystery, with no notice.** `?mystery=482913` has a
  reversed stitch, and `?mystery=48291` has a dropped and a twisted one. So two members could discuss
  different swatches. README.md promises the notice only for a rehearsal's link. Should new mystery
  links get it too?
- **With large text on a phone, the tools' labels run into each other.** At 390 wide, they fit when the
  browser's font size is 18, and spill out of their buttons at 20. At 24, "From the front" and "From the
  rear" overlap, and the page scrolls sideways. Should they wrap?

### Tried, and found right

- The steps printed to PDF, and looked at: 180 steps from a dialog that was scrolled, and 16 from a phone
  in dark colors. The real clipboard had the same 16, with the side facing and the edge warning.
- The site in a subfolder, with and without `index.html`: copied links, lesson links and the form.
- 37 runs of 150 fast random presses, which mixed moves, Undo, dialogs, other lessons and Back within the
  page. None gave an error. After each, a reload gave the same yarn, tools, debrief and number of ticks.
- Ticks: earning one after Back to an older visit loses none, and a damaged record doesn't stop a new one.
- Cases 2 to 5 of TICKET.md, for their verdicts and figures.
- Double clicks and taps on the tools, on the debrief's "Start over" and "Keep working", and on "Rehearse
  it". Keys after the focused button is disabled, with Caps Lock, and on the number pad.
- Turning, Undo, pinning and changing column in the middle of a drag, and letting go outside the window.
- Ten window sizes from 320 to 1920 wide, none of which scrolls sideways, and both high-contrast schemes.
- The names that the bench gives a screen reader, and a phone with its processor slowed six times, where
  the slowest press that I timed, opening the form, took under two seconds.

I didn't try another browser, a real phone or a real screen reader.
