# Until the Interpreter Returns

You claimed to be fluent, and now the interpreter is ill. This is a puzzle in which you work out an
invented language by speaking it to a patient waiter, and watching what he does to the table.

1. **Choose a meal.** Supper, dinner and the state banquet get harder in that order. Each round has
   new words, a word order, and endings that mark what goes where.
2. **Listen.** The notebook has a few remarks that you overheard. Click a tile there, or under the
   rack, to note a guess at its meaning.
3. **Experiment.** String tiles together and say them. You get 6, 8 or 10 tries.
4. **Face the host,** who asks for three arrangements of the table, with one sentence for each.

Then the interpreter returns and explains the language. The round is saved in your browser, and
"Invite a friend" copies a link to the same one.

It's written in Stet, whose pages are experimental. It has only been tried in Chromium.

    stet run --watch    # serves it at http://127.0.0.1:8080
    stet test           # runs the tests, some of them in Chromium
    stet prove          # proves the claims
    stet release        # writes the site to site/dist, to be served at the top of a site

## The rules, and what's proved

These are proved for every language, table and sentence.

- **A grammatical sentence has one meaning,** and the waiter understands it as that. No two tiles
  have the same syllable.
- **The rules stay fixed for the round.** Nothing that the player does in a round changes the meal
  and seed that its language is made from.
- **If a description fits several dishes, he points to just those, and moves nothing.** If both
  descriptions do, he points to both sets.
- **Otherwise he does just what he's told,** to the dishes described, or has a reason not to. No
  dish or tea is ever lost, and no guest has more than three dishes.
- **Every request can be met** by a sentence that fits the rail and uses only tiles from the rack,
  and none is met already. That holds for any round that's made. That making one always succeeds
  is only tested.
- **Experiments are limited, and each request gets one sentence.** Nothing said can be taken back,
  and there are no experiments once the host has asked. An answer is right just when it leaves the
  table as the host wanted it.

## What's only tested

- That a round can be won without luck. On 20 rounds of each meal, a solver that knows what kinds
  of grammar there are, and sees only the syllables and the waiter's responses, learns the whole
  language with at least two experiments to spare. People may need more.
- That the grammars put their words in the intended order, and that the interpreter's account of
  them is right.
- Which obstacle the waiter names, and how far he says that he followed a broken sentence.
- All that the page shows and does: the drawings, the animation, the English, the notes, saving,
  invitations, and fitting a phone.

## Where the brief was silent

- A sentence brings a dish to a guest, swaps two dishes, or pours one into another, which fills it.
- The verb's place and the color's place are fixed. The two phrases may come in either order, so
  the endings matter.
- Any sentence uses up a turn, even one that's vague, broken or can't be carried out. For a broken
  one, the waiter shows the first tile that he couldn't follow.
- Experiments build on each other, but the table is laid afresh for each request. Repeating a
  remark never meets one, which is tested.
- The answers are in the browser, so anyone who wants to cheat can.

## The code

It's all in site/src, with each file's tests and styles beside it.

| Files | What they have |
|-|-|
| dishes, commands, grammar, waiter | The table, what can be said, and what comes of saying it |
| meal, language, round, evening | Inventing a round, and the player's progress through it |
| pose, choreography, narration, primer | Turning those into movement and English |
| game, draft, performance, sharing | The page's state |
| scene, crockery, guests, penguin, finale | The SVG drawings |
| app, lobby, rules, stage, composer, notebook, notes, host, ending | The rest of the views |

Saves and invitations name a round by its seed, so a change to how rounds are made changes them too.

The page uses Stet's look, icons, sortable list, dialogs, menus, toasts and tooltips. It leaves out
data_table, since the dictionary is a few picture cards with nothing to sort, and combobox, since a
guess is picked from 15 pictures and not typed. It leaves out shortcuts too, since its only one is
Backspace, which takes back the last tile.
