# Until the Interpreter Returns

You claimed to be fluent, and now the interpreter is ill. This is a puzzle for a web browser, in
which you work out an invented language by speaking it to a patient waiter, and watching what he
does to the dishes on the table. Then the host finds out how much you've learned.

## Running and playing

The game is written in Stet, and is a page with no server.

    stet run --watch    # serves it at http://127.0.0.1:8080
    stet test           # runs the tests, some of them in Chromium
    stet prove          # proves the claims
    stet release        # writes the site to site/dist, to be served at the top of a site

To try one sentence, run the first of those, and then:

1. Open <http://127.0.0.1:8080/?invitation=supper-1>, and press "Accept the invitation". The guests
   begin to give the waiter orders. Watch them, or press "Skip".
2. Under the picture is the **rack**, which has a **tile** for each syllable of the language. Click
   `jom`, `pim`, `gul`, `tam`, `nok` and `yub`. They line up on the **rail**, above the rack.
3. Press "Say it". The waiter moves a dish, and the caption reads "He brings the red cup to the
   Fox." You said "red cup -what bring Fox -where", and have 5 experiments left.

A whole game goes like this:

1. **Choose a meal** in the **lobby**, which is the first screen. That deals a **round**: a new
   language, what's overheard in it, and what the host will ask for.
2. **Listen.** The **notebook** has the **remarks** that you overheard, and later your own
   sentences. Click a tile there, or "guess" under one in the rack, to note what you think it means.
3. **Experiment** by saying sentences of your own.
4. **Face the host,** who makes three **requests**, each for an arrangement of the table. Then the
   interpreter returns, gives your score and explains the language.

A meal and a number, its **seed**, name a round. "Invite a friend" copies an **invitation**, which
is a link with that name in it. What you've done in a round is your **evening** there, and your
browser keeps it. The meals get harder in this order:

| Meal | Experiments | Remarks | Tiles | What it adds |
|-|-|-|-|-|
| Supper | 6 | 5 | 15 | |
| Dinner | 8 | 3 | 15 | Colors take endings too, and the guests vary their word order. |
| State banquet | 10 | 4 | 17 | Nouns fall into two families, each with its own endings. |
| Royal feast | 12 | 4 | 20 | Two dishes are **twins**, with the same color and **vessel** (cup, bowl or jug). |

## The rules

A proved rule holds for every language, table and sentence. The proofs about the page rest on Stet's
experimental model of one, and three things are only ever tested:

- **What the page shows** is only tested. That includes the drawings, the animation, the English,
  the score and the lobby's list.
- **So is what each button does,** except where a rule says otherwise. No proof stops the page from
  speaking, changing a guess, facing the host or changing rounds without being asked.
- **So is saving.** The proofs stop at `save_turn`, `save_seat` and `save_removal` in saving.stet,
  which hand each change to the browser. It can be lost there, and an experiment won back, as
  "Limits" says.

### Sentences

A sentence brings a dish to a guest, swaps two dishes, or pours one into another, which fills it. It
has a verb and two phrases, and an **ending** marks each phrase as what goes or where it goes.

These rules are proved:

- A grammatical sentence has one meaning, and the waiter understands it as that. Of any other
  sentence, he follows just as much as could begin a good one.
- No two tiles have the same syllable.
- Nothing that the player does in a round changes the meal and seed that its language is made from.

These are only tested:

- The page makes its round from that seed, and a seed names the round that it always has. The tests
  pin 104 rounds of each meal.
- Each language fixes the verb's place and the color's. The two phrases may come in either order.
- A feast has three more tiles: full, empty and an owner's ending, "-’s". A vessel takes one
  qualifier at most, which is a color, full, empty or an owner.
- Full and empty stand where colors do, and take the vessel's ending. An owner is a guest and then
  "-’s", in either family. It goes before the vessel or after its ending, and which of those has
  nothing to do with where colors go.
- The interpreter's account of the grammar is right.
- No language's name, and no two of its tiles read together, begin with a word from a short list of
  offensive ones.

### The waiter

These rules are proved:

- A description goes by the table as it is at that moment. A dish's owner is whoever it's in front
  of.
- If a description fits several dishes, he points to just those, and moves nothing. If both
  descriptions do, he points to both sets.
- Failing that, if a description fits nothing, he says that he looked for it. If two different ones
  do, he names what goes and then where.
- Otherwise he does just what he's told, to the dishes described. He only refuses if the table would
  look no different, a guest would have more than three dishes, or the pouring isn't from a full
  dish into an empty one. The obstacle that he names is a real one. No dish or tea is ever lost.
- Only how a table looks counts, and not which twin is which. Given one sentence at two tables that
  look the same, he moves, points to or looks for the same at both, or refuses for the same reason,
  and they still look the same afterward. The host judges them alike too.

These are only tested:

- After a broken sentence, the first tile that he couldn't follow is marked.
- Swapping twins that are equally full "would change nothing". So would pouring one twin into the
  other while they stand together, since that guest would still have a full one and an empty one.
- The picture and the captions don't show which twin is which. Twins that stand together are drawn
  full one first. A twin is "the Fox’s red cup", or "the full red cup" if they stood together.
- Twins that stand together, equally full, are "both red cups", and no sentence can part them. No
  table starts with such a pair, though experiments can leave one.

### Experiments and requests

These rules are proved:

- Experiments are limited, and there are none once the host has asked. Each request gets one
  sentence, and none can be skipped.
- Any sentence uses up an experiment or an answer, even one that's vague, broken or can't be carried
  out. A guess costs nothing, and only a new guess at the same tile changes it.
- Each experiment is heard on the table that the last one left, but the table is laid afresh for
  each request. An answer is right just when it leaves the table looking as the host wanted it.
- In any round that's made, every request can be met by a sentence that fits the rail, uses only
  tiles from the rack, and is judged right. None is met already.
- Every feast has a request that no sentence meets without "-’s", and another that none meets
  without full or empty. That's checked as each round is made, and a request that fails is drawn
  again.

These are only tested:

- The page asks before the player gives up experiments to face the host. If another tab has changed
  the evening since, a yes is dropped without a word.
- A feast's tables have six dishes, with one pair of twins. He obeys one of its remarks with an
  owner, and one with full or empty. Its requests are a bring, a swap and a pour, in any order.
- Every seed makes a round, and repeating a remark never meets a request.
- A round can be won without luck.

The last two rest on slow/every_round.stet, which is run by hand. Its solver knows what kinds of
grammar there are, and sees only the syllables and the waiter's responses. It has learned the whole
language of all the million suppers, dinners and banquets that the lobby can deal, in at most 2, 6
and 7 experiments, and of feast-0 to feast-86999 in at most 8. `stet test` has it play 40 feasts,
300 of each other meal, and the hardest.

### The rail

It's proved that what's sent to the waiter is the page's own record of the rail. The rack and the
notebook's "Borrow" hand it just the tiles that were chosen, it takes any nine, and moving a tile
loses none and adds none. No proof says that the screen has the record's order, so these rules are
only tested:

- A tile is moved by dragging, or lifted by the dots under it and moved by the arrow keys. Enter
  puts it down. Escape, Tab or a click elsewhere on the page puts it back.
- He hears what the rail shows, and Backspace takes the last tile shown, even while a tile is
  lifted.
- Taking one tile back leaves the others alone.
- A half-made sentence costs nothing. It stays until a sentence is said, the meal moves on, another
  round is chosen or the page is reloaded. Looking at the lobby doesn't clear it.

### The notebook and the window

These rules are only tested, in windows of some fixed sizes and some random ones:

- "Remarks" and "Latest" stay at the top of the notebook, and go to its two ends. Its pages are
  always at least 240 pixels high, and the window scrolls if they need it to.
- In one column, as on a phone, the rail has "See the notebook", and the notebook has "Back to the
  rail", which puts the page back where it was.
- The picker in which a guess is chosen grays out a meaning that other tiles have used up, but that
  can still be chosen. In two columns, it opens to the left of the notebook.
- A tile is lit in every sentence only while the pointer or the focus is on it, so the light goes
  out if the tile vanishes. Neither a light nor the keyboard's place in the rack carries over to
  another round, where it would give a word away.
- From 320 pixels wide up, nothing scrolls sideways, and the host's card holds all its candles,
  which count the experiments.
- Each dialog opens at its heading. In "How to play", that has the keyboard's focus.

### Leaving and coming back

A **turn** is a sentence, a guess, or moving on to a request or to the end. The **current** evening
is the one that the player last sat down to. These rules are proved:

- An evening is kept from its first sentence, guess or meeting with the host, even if that guess is
  then rubbed out. There's no limit on how many are kept.
- Nothing takes back a sentence or restarts an evening. Its sentences are only added to, and sitting
  down to it again gives it back just as it was.
- Playing one round, or moving between rounds, never changes or loses another's evening. A turn only
  counts in the round that was on show when it was taken, and only if that's still current.
- What's saved only changes by a turn, a removal from the lobby's list, or the lobby seating the
  player. That holds for handlers that are added later, too.

These are only tested:

- The page opens at the current evening, and every tab follows that one. Each round shows just what
  was done in it, however two tabs wander between rounds.
- An invitation to the current evening just carries on, and one to another kept evening says "Return
  to this table". Coming back by any route gives an empty rail, and doesn't replay the remarks.
- Sitting down is saved even over a save that can't be read.
- Evenings that older versions of the page saved open as they were. The oldest saved just one, which
  opens as the current evening and is kept like any other. A tab from before there were feasts can't
  harm what's been saved since.

### "Your tables"

"Your tables" is the lobby's list of kept evenings, and a row can be removed from it. These rules
are proved:

- A row is only removed after a yes to the question for its language and meal, and never while its
  evening is current.
- Removing takes just that row, and the others keep their order. It takes no turn and doesn't move
  the player. The evening is still kept, since erasing it would win back its experiments.

These are only tested:

- Each row gives its language, its meal and where it stands, and the one last sat at comes first.
  Five are shown, and a button shows the rest. The heading goes with the last row.
- Every row but the current evening's has a "Remove" button, which asks about its own row in the
  right words. The row then goes in every tab, and stays gone after a reload.
- A yes also removes nothing if another tab has played at that evening since the question. Whenever
  a yes leaves the row in place, the page says so.
- After a removal, the keyboard carries on at the row that took its place, or else the one above, or
  else at "Back to my table".
- A removed evening's invitation still leads back to it, and sitting down puts it back on the list.

## Limits

- Stet's pages are experimental, and the game has only been tried in Chromium.
- The answers are in the browser, so anyone who wants to cheat can.
- People may need more experiments than the solver. It hasn't played the lobby's other 913,000
  feasts, and a hand-written invitation can name any seed.
- A language's name is drawn from its syllables, and may by chance be a real one, as supper-154's
  "Sudanese" is. Two rounds of a meal can share a name, so their rows can look the same.
- A tab that was opened by an invitation offers that round again when another tab moves on.
- If two tabs save within a few milliseconds, one's turn may be lost.
- A browser gives the page about 5 MB, which holds over 1,300 of the longest banquets. When it's
  full or refused, the page says so and plays on, but what wasn't saved doesn't outlast a reload.
  The warning doesn't come straight back once it's dismissed. Removing a row frees no room, and
  evenings from before there were feasts count twice, since their old save is left in place.
- All the evenings are in one save. If that's damaged from outside, the page starts again from
  whatever an older version saved, and sets the text aside under "guestbook-2.unread". The player
  gets no message. What's been removed is saved apart, and if that's damaged, the rows come back.
- Once a version that has feasts has saved anything, what's played in a tab from before them isn't
  carried over.
- A tab from before there was "Remove" lists every evening. Sitting down in that tab doesn't put a
  removed one back on the list in the others.

## The code

It's all in site/src, and its imports run one way: no file imports one from a later row here.

| Files | What they have |
|-|-|
| dishes, commands, grammar, waiter | The table, what can be said, and what comes of saying it |
| meal | What each meal has |
| chance, language, laying, asking, remarks, requests, round | Making a round from a meal and a seed |
| evening, guestbook, listing, rail | One evening, all the kept ones, the removed rows, and the rail's slots |
| pose, choreography, narration, primer | Turning those into movement and English |
| performance, saving, draft, game, sharing | The page's state: the animation, the saves, the sentence on the rail, the current evening and its link |
| scene, crockery, guests, penguin, finale | The SVG drawings |
| app, lobby, your_tables, rules, stage, composer, notebook, notes, host, report | The rest of the views, with the claims about who may save in app |
| linguist | The solver, which only the tests and slow/ use |

A file's styles and tests are beside it, as host.css and host.tests are beside host.stet. The rack
and the rail on the page are tested in composer.tests, and listing.stet in your_tables.tests. These
test files stand alone:

| Files | What they have |
|-|-|
| turns, returning | Taking turns on the page, and moving between rounds |
| lit_tiles, fitting | Which tiles light up, and whether the page fits its window |
| fairness | The solver's sample of rounds |
| seeds | The pinned rounds. If these fail, a change has altered the rounds that saves and invitations name |
| samples, playing, measuring | Shared values, steps on the page, and questions about layout |

The page uses Stet's look, icons, sortable list, dialogs, menus, toasts and tooltips. It leaves out
data_table, since the interpreter's dictionary is a few picture cards and "Your tables" is a list of
buttons in a fixed order, and neither has anything to sort or filter. It leaves out combobox, since
a guess is picked from 15 or 18 pictures and not typed. It leaves out shortcuts, since Backspace is
its only one.
