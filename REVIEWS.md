# Reviews

## 2027-01-09, at 144b8ea

Two small bugs. Neither loses work, and none was found in the waiter, the judging or "Remove".

### Bugs, worst first

1. **A tile that's lit in one round gives away a word of the next.**
   - Input: finish supper-1, in a window of 1280 by 800. Rest the pointer on "pim" (cup) in the
     dictionary, and leave it there. By Tab and Enter, press "Try another language", and then "Sit
     down to supper", or a row of "Your tables".
   - Right answer: no tile is lit, since the pointer and the focus are on none. The spec has the
     player learn each language from what the waiter does.
   - What it did: it outlined the new language's word for cup all through the notebook: "sho" in a
     new supper-707943, and "thi" in a kept dinner-2. Resting on "tam" (bring) lit "fi", which is
     bring in supper-637256. Moving the pointer up to the picture didn't put the light out.
2. **On a narrow phone, a feast's "Face the host" runs off the screen.**
   - Input: accept feast-1 on a screen of 320 by 640.
   - Right answer: the host's card fits, as it does at supper. README.md says that the page fits a
     phone, and its tests use that width.
   - What it did: the button is cut to "Face the ho", the sentence under it runs out of the card
     and off the screen, and the page is 350 wide and scrolls sideways. It's also too wide at 344,
     but not at 360. At 320, banquet-1's button sticks out of its card, but stays on the screen.

### For the owner to decide

README.md names the first four. Each was tried.

- **Should "Remove" make room?** With the browser's storage full, two experiments at a feast weren't
  saved, and a reload gave them back. Removing a table didn't help, and nothing else on the page
  can. Once the warning is dismissed, the next unsaved turn doesn't bring it back.
- **Should the page say when its save is damaged?** With the save's last five characters cut off,
  it opened as for a newcomer, with no tables and no message. The text was set aside at the next
  save, but the page has no way to get it back.
- **Should a turn in this release put a removed table back?** Remove a table, sit at it in a tab
  from before "Remove" (imitated by writing its save), and play on in a new tab. It isn't listed,
  so after leaving it, only its invitation leads back.
- **May two tabs lose a turn?** When a script pressed "Say it" in both in the same millisecond, one
  sentence was lost, 8 times in 8. It's unlikely by hand.
- **Should two tables with the same name be told apart?** Supper-17 and supper-84 are both
  "Jomdakian supper". Their rows can be identical, and so is the question. The row that was pressed
  is the one that goes, but a player who picks the wrong one can't undo it without its invitation.
- **Should a tab forget an invitation that just carried on?** Open supper-1's invitation while
  sitting there, and move to dinner-2 in another tab. The first tab goes to the lobby and offers
  "Return to this table", where a tab at the plain address would show the dinner.

### What else was tried

This was on the released site in Chromium, except for making the feasts.

- 60 random rounds, half of them feasts, were played to the end against a separate model that built
  its sentences from the interpreter's account. All 600 experiments and 180 verdicts agreed.
- The 913,000 feasts that the solver hasn't played were all made, though not solved. None panicked,
  each has three obeyed remarks, and each request has six dishes with twins that can be parted.
- Removing: double clicks and taps, a held Enter, another tab closing the lobby or taking the last
  row while the question is open, and storage that's full or refused.
- Malformed invitations, the largest and smallest seeds, Back to a page that had fallen behind, and
  storage cleared from another tab.
- Dragging tiles, gaps, Backspace on a full rail, and the guess picker by keyboard and on phones.
- With 1,000 of the longest feasts, the lobby opened in 0.2 s, showing the rest took 8 s, and a
  removal with all of them shown took 3 s.

## 2027-01-09, a second review, at 4a781fe

Three bugs, all in the page. The first can cost a player an answer, and the others are small. The
code hasn't changed since the review above, so its two bugs and six questions are still open.

### Bugs, worst first

1. **"Say it" can speak the tiles in a different order from the one that the rail shows.**
   - Input: accept supper-1, face the host, and put "ruk wum gul tam nok yub" on the rail. Click the
     dots under "ruk", and press the right arrow key once. The rail now reads "wum ruk gul tam nok
     yub", which meets the request, and stays so. Click "Say it".
   - Right answer: he hears what the rail shows, and the host says "Right", or else nothing is said
     and no turn is spent. README.md says "A sentence isn't changed on its way to the waiter".
   - What it did: it said "ruk wum gul tam nok yub", the host said "Wrong", and the request's one
     sentence was gone. An experiment is spent in the same way. Pressing Enter after the arrow gets
     "Right", but nothing on the screen says to, and the moved tile is in line with the others, with
     only a ring round its dots.
2. **After a lost round on a laptop, the notebook is too short to show one entry.**
   - Input: in a window of 1366 by 650, accept banquet-3 or feast-0, get all three requests wrong,
     and finish the meal.
   - Right answer: a sentence can be read together with what the waiter did. This is when the
     notebook has the true meanings under the player's sentences, to show what went wrong.
   - What it did: the notebook's pages were 50 pixels high, where the shortest entry takes 70. They
     scroll, but scrolling the window doesn't make them taller. With three wrong answers, it was the
     same in 39 of banquet-0 to 59, and in 40 of feast-0 to 59. Feast-0 gets 66 pixels in a window
     700 high, and 166 in one of 800.
3. **"How to play" opens at its end, if it's taller than the window.**
   - Input: accept feast-1 on a screen of 390 by 664, and press "How to play".
   - Right answer: it opens at its heading, "You did say you were fluent."
   - What it did: it opened 159 pixels down, in the middle of step 1, at "someone, to swap two". It
     was 245 down at 360 by 640, and 61 down at 1366 by 650. Supper's was 85 down at 320 by 640.

### For the owner to decide

- **May an invented language have a real people's name?** Supper-154 is "Overheard in Sudanese", and
  ends with "A little Sudanese". Dinner-6439, banquet-2815 and feast-644 have that name too, as
  does about one round in 2,000.
- **Should a yes that's ignored say so?** Press "Face the host", note a guess in another tab, and
  then press "I’m ready". The question closes, and nothing else happens. README.md says that such a
  yes doesn't act, but "Remove" gives a message when it ignores one.
- **Should a tab from before the feasts lose its turns silently?** README.md names this. Two more
  experiments in such a tab (imitated by writing its save) were given back in a new one.

### What else was tried

This was on the released site in Chromium, and nothing more was found.

- Double clicks and taps on each button that moves a round on, and on a guess that lies over "Say
  it". Pressing "Say it" with a picker open. None spent a turn that wasn't meant.
- Moving a tile by two clicks or two taps, and Tab or Backspace while one is lifted.
- Tab, arrows and letters in the picker, which changed no guess, and the roles and names that a
  screen reader gets for the picture and the pickers.
- A full rail, the picker and the ending at seven sizes, with a phone on its side among them. Large
  text, forced colors, and a clipboard that refuses.
- A tab that was frozen while another faced the host, and a damaged "listing", whose rows came back.
- A bring, a swap, a pour and pointing, frame by frame, and the notebook following new entries.
- Noting a guess in a feast with 14 broken sentences of nine tiles took 50 ms at most, or 170 ms
  with the processor slowed four times.
- `stet test --js` passed in 44 of 45 modules. In fairness.tests the solver ran out of JavaScript's
  memory on the feasts, but the page doesn't use the solver.
