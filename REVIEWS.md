# Reviews

## 2027-01-09, at 144b8ea

Two small bugs. Neither loses work, and none was found in the waiter, the judging or "Remove".

### Bugs, worst first

1. **A tile that's lit in one round gives away a word of the next.**
   - Input: finish supper-1, in a window of 1280 by 800. Rest the pointer on "pim" (cup) in the
     dictionary, and leave it there. By Tab and Enter, press "Try another language", and then "Sit
     down to supper", or a row of "Your tables".
   - Right answer: no tile is lit, since the pointer and the focus are on none. The spec has the
     player learn each language from what the waiter does.
   - What it did: it outlined the new language's word for cup all through the notebook: "sho" in a
     new supper-707943, and "thi" in a kept dinner-2. Resting on "tam" (bring) lit "fi", which is
     bring in supper-637256. Moving the pointer up to the picture didn't put the light out.
2. **On a narrow phone, a feast's "Face the host" runs off the screen.**
   - Input: accept feast-1 on a screen of 320 by 640.
   - Right answer: the host's card fits, as it does at supper. README.md says that the page fits a
     phone, and its tests use that width.
   - What it did: the button is cut to "Face the ho", the sentence under it runs out of the card
     and off the screen, and the page is 350 wide and scrolls sideways. It's also too wide at 344,
     but not at 360. At 320, banquet-1's button sticks out of its card, but stays on the screen.

### For the owner to decide

README.md names the first four. Each was tried.

- **Should "Remove" make room?** With the browser's storage full, two experiments at a feast weren't
  saved, and a reload gave them back. Removing a table didn't help, and nothing else on the page
  can. Once the warning is dismissed, the next unsaved turn doesn't bring it back.
- **Should the page say when its save is damaged?** With the save's last five characters cut off,
  it opened as for a newcomer, with no tables and no message. The text was set aside at the next
  save, but the page has no way to get it back.
- **Should a turn in this release put a removed table back?** Remove a table, sit at it in a tab
  from before "Remove" (imitated by writing its save), and play on in a new tab. It isn't listed,
  so after leaving it, only its invitation leads back.
- **May two tabs lose a turn?** When a script pressed "Say it" in both in the same millisecond, one
  sentence was lost, 8 times in 8. It's unlikely by hand.
- **Should two tables with the same name be told apart?** Supper-17 and supper-84 are both
  "Jomdakian supper". Their rows can be identical, and so is the question. The row that was pressed
  is the one that goes, but a player who picks the wrong one can't undo it without its invitation.
- **Should a tab forget an invitation that just carried on?** Open supper-1's invitation while
  sitting there, and move to dinner-2 in another tab. The first tab goes to the lobby and offers
  "Return to this table", where a tab at the plain address would show the dinner.

### What else was tried

This was on the released site in Chromium, except for making the feasts.

- 60 random rounds, half of them feasts, were played to the end against a separate model that built
  its sentences from the interpreter's account. All 600 experiments and 180 verdicts agreed.
- The 913,000 feasts that the solver hasn't played were all made, though not solved. None panicked,
  each has three obeyed remarks, and each request has six dishes with twins that can be parted.
- Removing: double clicks and taps, a held Enter, another tab closing the lobby or taking the last
  row while the question is open, and storage that's full or refused.
- Malformed invitations, the largest and smallest seeds, Back to a page that had fallen behind, and
  storage cleared from another tab.
- Dragging tiles, gaps, Backspace on a full rail, and the guess picker by keyboard and on phones.
- With 1,000 of the longest feasts, the lobby opened in 0.2 s, showing the rest took 8 s, and a
  removal with all of them shown took 3 s.
