# Until the Interpreter Returns

You claimed to be fluent, and now the interpreter is ill. This is a puzzle in which you work out an
invented language by speaking it to a patient waiter, and watching what he does to the table.

1. **Choose a meal.** Supper, dinner, the state banquet and the royal feast get harder in that order.
   Each round has new words, a word order, and endings that mark what goes where.
2. **Listen.** The notebook has a few remarks that you overheard. Click a tile there, or under the
   rack, to note a guess at its meaning.
3. **Experiment.** String tiles together and say them. You get 6, 8, 10 or 12 tries.
4. **Face the host,** who asks for three arrangements of the table, with one sentence for each.

Then the interpreter returns and explains the language. Each round keeps its own evening in your
browser, and "Invite a friend" copies a link to the same one.

It's written in Stet, whose pages are experimental. It has only been tried in Chromium.

    stet run --watch    # serves it at http://127.0.0.1:8080
    stet test           # runs the tests, some of them in Chromium
    stet prove          # proves the claims
    stet release        # writes the site to site/dist, to be served at the top of a site

## Moving a tile

- A tile is moved by dragging, or by its dots and the arrow keys. Enter puts it down. Escape, Tab
  or a click elsewhere on the page puts it back.
- "Say it" and Backspace go by the order that's shown, even while a tile is lifted.

## The royal feast

- Its language is like a banquet's, with three more tiles: full, empty and an owner's ending, "-’s".
  A vessel takes one qualifier at most: a color, full, empty or an owner.
- Full and empty stand where colors do, and take the vessel's ending. An owner is a guest and then
  "-’s", in either family. It goes before the vessel or after its ending, and which of those has
  nothing to do with where colors go. All three go by the table as it is at that moment.
- Its table has six dishes, and two are twins, with the same vessel and color. Only how the table
  looks counts, so an answer is right whichever twin ends up where.
- Swapping twins that are equally full "would change nothing". So would pouring one twin into the
  other while they stand together, since that guest would still have a full one and an empty one.
- A twin is "the Fox’s red cup", or "the full red cup" if they stood together. Twins that stand
  together, equally full, are "both red cups", and no sentence can part them.
- He obeys a remark with an owner, and one with full or empty. The requests are a bring, a swap and
  a pour, in any order. One needs an owner, and another needs full or empty.
- It has four remarks, as a banquet does. No table starts with twins that can't be parted, though
  the player's experiments can leave them so. Twins that stand together are drawn full one first.

## Looking back

- "Remarks" and "Latest" stay at the top of the notebook, and go to its two ends.
- The notebook's pages are always at least 240 pixels high. The window scrolls if they need it to.
- In one column, as on a phone, the rail has "See the notebook", and the notebook has "Back to the
  rail", which puts the page back where it was.
- In two columns, a guess picker opens to the left of the notebook.
- A tile is lit in every sentence only while the pointer or the focus is on it. Neither a light nor
  the keyboard's place in the rack carries over to another round, where it would give a word away.

## Fitting the window

- From 320 pixels wide up, nothing scrolls sideways, and the host's card holds all its candles.
- "How to play" opens at its heading, which has the keyboard's focus.

## Leaving and coming back

- An evening is kept once the player has said something, noted a guess or faced the host. It stays
  kept, even if that guess is rubbed out. There's no limit on how many, and no way to restart one.
- Coming back by any route carries on where it was left, with an empty rail and no opening remarks.
  An invitation to a kept round says "Return to this table".
- "Your tables" lists the kept evenings that haven't been removed, the one last sat at first, each
  with its language, its meal and where it stands. It shows five, and a button shows the rest.
- The page opens at the current evening, and every tab follows that one. An invitation to it just
  carries on. Looking at the lobby isn't leaving, so the rail stays until another round is chosen.
- The one evening that the first release saved opens as the current one, and is kept like any other.
- The evenings that were kept before there were feasts open as they were. A tab that still has an
  earlier release can't harm them, or a kept feast.

## Taking a table off the list

- Every row of "Your tables" but the current table's has a "Remove" button, which asks first. The
  row then goes in every tab, the others keep their order, and the heading goes with the last one.
- Only the row goes. The evening is still kept, since erasing it would win back its experiments. An
  invitation to it says "Return to this table", and sitting down there puts it back on the list.
- A yes removes nothing if another tab has sat down at that table and is still there, or has played
  at it, since the question was asked. The page says so.
- The keyboard carries on at the row that took its place, or else the one above, or else at "Back to
  my table".

## The rules, and what's proved

The rules below are proved for every language, table and sentence. Those about the page rest on
Stet's experimental model of one. They share three gaps:

- **What the page shows is only tested.** That includes the score and the rows of "Your tables".
- **So is what each button does,** except where a rule says otherwise. No proof stops the page from
  speaking, changing a guess, facing the host or changing tables without being asked.
- **So is saving.** The proofs stop at `save_turn`, `save_seat` and `save_removal` in game.stet,
  which hand each change to the browser. If its storage is full or damaged, or two tabs save at
  once, turns can be lost, and so won back. See "Limits".

The rules are:

- **A grammatical sentence has one meaning,** and the waiter understands it as that. No two tiles
  have the same syllable. Of any other sentence, he follows just as much as could begin a good one.
- **The rules stay fixed for the round.** Nothing that the player does in a round changes the meal
  and seed that its language is made from. Each experiment is heard on the table that the last one
  left. That the page makes its round from that seed is only tested.
- **If a description fits several dishes, he points to just those, and moves nothing.** If both
  descriptions do, he points to both sets.
- **Otherwise he does just what he's told,** to the dishes described. He only refuses if a dish
  isn't there, the table would look no different, a guest would have more than three dishes, or the
  pouring isn't from a full dish into an empty one. The obstacle that he names is a real one, and
  what he says he looked for is just what fits nothing. No dish or tea is ever lost.
- **Two tables that look the same are the same to the waiter and the host.** Given one sentence, he
  moves, points to or looks for the same at both, or refuses for the same reason, and they still
  look the same afterward. The host judges them alike. That the picture and the captions don't show
  which twin is which is only tested.
- **Every request can be met** by a sentence that fits the rail, uses only tiles from the rack, and
  is judged right. None is met already. That holds for any round that's made. That every seed makes
  one is only tested.
- **Every feast has a request that no sentence meets without "-’s",** and another that none meets
  without full or empty. That's checked as each round is made, and a request that fails is drawn
  again.
- **What's sent to the waiter is the page's own record of the rail.** The rack and "Borrow" hand it
  just the tiles that were chosen, it takes any nine, and moving a tile loses none and adds none.
  **That he hears what the rail shows is only tested,** since no proof says that the screen has the
  record's order. So is that taking one tile back leaves the others alone.
- **Experiments are limited, and each request gets one sentence.** Nothing said can be taken back,
  no request can be skipped, and there are no experiments once the host has asked. An answer is
  right just when it leaves the table looking as the host wanted it. A note costs no experiment,
  and nothing but a new note on that tile changes a guess.
- **Nothing wins back an experiment or an answer, in any round.** An evening is kept from its
  first sentence, guess or meeting with the host. From then on its sentences are only added to, and
  sitting down to it again gives it back just as it was.
- **Playing one round, or moving between rounds, never changes or loses another's evening.** A turn
  only counts in the round that was on show when it was taken, and only if that's still current.
- **A table is only removed after a yes about that very one,** and never while the player is sitting
  there. It's proved that the yes was to the question for that language and meal, but two tables can
  share those. That each "Remove" asks about its own row, in the right words, is only tested. So is
  keeping a table that another tab has played at since the question was asked.
- **Removing a table takes just that row.** The others keep their order, and saving the removal
  takes no turn and doesn't move the player.
- **What's saved only changes by a turn, a removal, or the lobby seating the player.** That holds
  for handlers that are added later, too.

## What's only tested

- That a round can be won without luck. A solver that knows what kinds of grammar there are, and
  sees only the syllables and the waiter's responses, has played all the million suppers, dinners
  and banquets that the lobby can deal. It always learned the whole language, in at most 2 of
  supper's 6 experiments, 6 of dinner's 8 and 7 of the banquet's 10. In twenty minutes on four cores
  it played feast-0 to feast-86999, and learned every one in at most 8 of the 12:

  | Experiments | 2 | 3 | 4 | 5 | 6 | 7 | 8 |
  |-|-|-|-|-|-|-|-|
  | Feasts | 3,982 | 32,192 | 33,866 | 14,400 | 2,250 | 293 | 17 |

  That's slow/every_round.stet, which is run by hand. `stet test` plays 40 feasts, 300 of each other
  meal, and the hardest. People may need more experiments. The lobby's other 913,000 feasts weren't
  played, and a hand-written invitation can name any seed.
- That each of those rounds can be made, and that repeating a remark never meets a request. The
  same script tries them all.
- That a seed still names the round that it used to. The tests pin 104 rounds of each meal, and
  open what each earlier release saved.
- That a feast's tables have six dishes with one pair of twins, that he obeys remarks with an owner
  and with full or empty, and that its requests have the three verbs, in every order.
- That the grammars put their words in the intended order, and that the interpreter's account of
  them is right.
- That he hears what the rail shows, and that Backspace takes the last tile shown. Tiles are lifted
  and dragged at random in Chromium, and read by where they stand on the screen.
- Taking tiles off the rail, which is compared with a plain model, and that the page leaves a
  half-made sentence there until its turn has gone.
- That the page asks before the player gives up experiments to face the host.
- That no language's name, and no two of its tiles read together, begin with a word from a short
  list of offensive ones.
- That a yes in a dialog doesn't act on an evening that another tab has changed since.
- That each round shows just what was done in it, while two tabs wander between rounds, and that
  sitting down is saved even over a save that can't be read.
- That a lit tile goes out when it vanishes or the round changes.
- That a removed row stays gone in every tab and after a reload, that sitting down there brings it
  back, and where the keyboard carries on.
- That the notebook has room and nothing is too wide, at each stage of each meal, and that each
  dialog opens at its heading. Those are measured in Chromium, at some fixed sizes and some random.
- All that the page shows: the drawings, the animation, the English, the notes, saving, invitations,
  "Your tables", looking back and fitting a phone. Rounds of each meal are played to the end on the
  page.

## Where the brief was silent

- A sentence brings a dish to a guest, swaps two dishes, or pours one into another, which fills it.
- The verb's place and the color's place are fixed. The two phrases may come in either order, so
  the endings matter.
- Any sentence uses up a turn, even one that's vague, broken or can't be carried out. For a broken
  one, the waiter shows the first tile that he couldn't follow.
- If a description fits nothing, he says what he looked for. If two different ones do, he names what
  goes and then where. Pointing comes first.
- Experiments build on each other, but the table is laid afresh for each request. Repeating a
  remark never meets one.
- The guess picker grays out a meaning that other tiles have used up, but it can still be chosen.

## Limits

- The answers are in the browser, so anyone who wants to cheat can.
- A language's name is drawn from its syllables, and may by chance be a real one, as supper-154's
  "Sudanese" is.
- Two rows of "Your tables" can look the same, since two rounds of a meal can share a name.
- A yes to facing the host is dropped without a word if another tab has changed the evening.
- A tab that was opened by an invitation offers that table again when another tab moves on.
- A half-made sentence doesn't outlast a reload. It costs no turn.
- If two tabs save within a few milliseconds, one's turn may be lost.
- A browser gives the page about 5 MB, which holds over 1,300 of the longest banquets. When it's
  full or refused, the page says so and plays on, but what wasn't saved doesn't outlast a reload.
  The warning doesn't come straight back once it's dismissed. Evenings from before there were
  feasts count twice, since their old save is left in place.
- All the evenings are in one save. If that's damaged from outside, the page starts again from
  whatever an earlier release saved, and sets the text aside under "guestbook-2.unread". The player
  gets no message.
- Removing a table frees no room, and doesn't hide the evening from anyone who has its invitation.
  What's been removed is saved apart, under "listing". If that's damaged, the rows come back.
- Once a release that has feasts has saved anything, what's played in a tab from before them isn't
  carried over.
- A tab from before there was "Remove" lists every table. Sitting down in that tab doesn't put a
  removed one back on the list in the others.

## The code

It's all in site/src, with each file's tests and styles beside it.

| Files | What they have |
|-|-|
| dishes, commands, grammar, waiter | The table, what can be said, and what comes of saying it |
| meal, language, round, feast, evening, guestbook, listing, rail | Inventing a round, and the player's progress through each |
| pose, choreography, narration, primer | Turning those into movement and English |
| game, draft, performance, sharing | The page's state |
| scene, crockery, guests, penguin, finale | The SVG drawings |
| app, lobby, tables, rules, stage, composer, notebook, notes, host, ending | The rest of the views |
| linguist | The solver, which only the tests and slow/ use |

Saves and invitations name a round by its seed, so a change to how rounds are made changes them too.
If seeds.tests fails, that's what has happened.

The page uses Stet's look, icons, sortable list, dialogs, menus, toasts and tooltips. It leaves out
data_table, since the dictionary is a few picture cards and "Your tables" is a list of buttons in a
fixed order, and neither has anything to sort or filter. It leaves out combobox, since a guess is
picked from 15 or 18 pictures and not typed, and shortcuts, since its only one is Backspace, which takes
back the last tile.
