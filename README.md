# Every Flush Just Once

This is a logic puzzle on a web page. Each row is a stegosaurus, and you color the plates along their backs red, gold or blue. A few plates, the givens, are colored for you and have a white rim.

- A **run** is the colors of three neighboring plates, read from head to tail, such as red-gold-gold. There are 27 possible runs, and each has to appear exactly once in the herd.
- A **home** is three plates in a row on one animal, and so a place for a run. Homes overlap, and never continue onto the next animal.
- A **mark** is an = sign between a pair of plates that stand side by side, one drawn above the other. A pair with a mark has to match, and a pair without one has to differ.
- A **tag** is a small picture of a run, which hangs under the middle of a home where that run could go.
- A **note** is something that you've crossed out, which is either a color for a plate or a home for a run.

## Starting and playing

The page is written in Stet, whose pages are experimental, and it has only been tried in Chromium.

    stet run --watch    # serves it at http://127.0.0.1:8080
    stet test           # runs the tests, some of which need Chromium
    stet test --scripts # also plays the built site in real tabs
    stet prove          # proves the claims
    stet release        # writes the site to site/dist

Run the first of those, and try this in a browser that hasn't played before.

1. Open <http://127.0.0.1:8080/?level=easy&herd=1>. Five animals appear, with a checklist of the 27 runs beside them.
2. Press **Hint**. The card above the checklist says "This plate can only be blue" and "A mark joins it to the blue plate above." Press **Color it in**, and the second animal's first plate turns blue.
3. Press the top animal's third plate. It turns red, which makes blue-blue-red, and the checklist says "1 of 27 placed".
4. Press the last run in the checklist. The card says "Blue-blue-blue could go in 8 places", and eight tags appear on the herd.
5. Press the tag under the third animal's fifth plate. Its fourth, fifth and sixth plates are now all blue, and the checklist says "2 of 27 placed".

Pressing a plate cycles its color, unless you pick another brush first, and a right click erases. The **Notes** switch makes presses cross things out instead. **Copy link** copies an address that has your colors, so that you can ask a friend for help or carry on elsewhere. The **?** button shows the rules in pictures, and lists the keys.

## The rules

### Herds

- There are three levels of 9,999 herds each. The herds never change, so a link always opens the same one.
- Easy herds have 6 to 18 givens, Medium 4 to 16 and Hard 5 to 11. Most have about ten, or eight or nine at the harder levels.
- A herd is solved in steps, each of which is a plate with one possible color or a run with one possible home. Easy steps take at most two sentences to explain, Medium four and Hard seven. A level only sets the longest step, so a Hard herd may need no long ones.
- A repeated run lights up everywhere that it appears. So does a broken pair, which is one that goes against its mark or its lack of one.
- A solved herd ignores presses, even for notes, until it's started over or the last step is undone.
- Each press that changes colors or notes is one step for undo, and puts a hint away. That includes Start over, which clears both without asking.
- Undo goes back no further than when the herd was opened or last changed in another tab, except to take back a link's colors.
- Holding a key counts as one press, apart from the arrows, undo and redo.

### The checklist

- Each run has a count and a little map of the homes where it could still go. It could go in a home if coloring it in there would recolor no plate, and make no new repeat or broken pair. The checklist looks no further ahead than that.
- Pointing at a run or pressing it shows its tags, and pressing a tag puts the run there. Once you've pressed a run, pointing at another doesn't take its place.

### Notes

- Notes is off when the page loads, and N flips it too. While it's on, a color's brush or key crosses that color out on a blank plate, or restores it. Crossing out a plate's last color does nothing.
- The cycling brush then steps a blank plate through red crossed out, gold instead, blue instead, and none. From two crossed out it goes to none. Neither kind of brush does anything to a colored plate.
- With Notes on, pressing a tag crosses that home out for that run. With Notes on or off, pressing a crossed-out tag restores it. Either way, the run stays chosen.
- With Notes on or off, erasing clears a plate's color or, if it's blank, its notes.
- A plate's notes sleep while it's colored, and a run's while it appears on the herd. Sleeping notes aren't shown and count for nothing, but they wake afterwards.
- A run's count and map leave out each home that's crossed out for it, or that needs a crossed-out color. A crossed-out home that would otherwise have a tag keeps a struck-through one, but a home that needs a crossed-out color never has a tag.
- A run that would have homes but for notes says "Your notes leave it nowhere to go", and doesn't blame the plates.
- Notes never color a plate, or stop you painting one. They never change what lights up, whether the herd is solved, or which step a hint gives and why.

### Hints

- If any plates are wrong, Hint points them out. Failing that, it points out all the waking notes that cross out what the solution has, and its button removes just those.
- Otherwise it gives a step, with its reasons pinned on the herd. Its button colors the step in, even with Notes on.
- It's the step that takes the fewest sentences to explain. In a tie, a plate beats a run, an earlier plate beats a later one, and runs go in the checklist's order.
- A plate's hint accounts for both of its other colors. A mark does that in one sentence. Otherwise each color takes its own, even if both would repeat the same run, and then the two numbers stand side by side on the herd.
- A run's hint uses the fewest sentences that rule out all of its other homes. One sentence covers the homes that would break one pair, or those that would repeat one run, or, last, those that have a plate of the wrong color. Each home that's struck out on the herd carries the number of the first sentence that's true of it.

### Links

- The address always names the open herd, so it can be sent to a friend.
- Copy link copies the whole address, with `&colors=` and the plates at the end. Each plate is r, g or b, or x if it's blank. The animals go from the top, each from head to tail, with a hyphen between them. Wrong plates go as they are, and notes don't go.
- The page then says "Link copied". If the browser refuses, it shows the link, selected, to be copied by hand. Copying works on a solved herd too, and changes no plate, note, hint or step for undo.
- Opening such a link shows its herd with its colors, and the address goes back to naming just the herd. Your notes stay. Taking the colors is one step for undo, unless you had colored nothing there or had just the same colors.
- A link asks first only if it would change or blank one of your own colors. It shows yours meanwhile, and the rest of the page waits for the answer. Only "Use the link's" replaces them, even on a solved herd. "Keep mine", Escape, a reload, leaving the herd and closing the tab all keep yours, and the link then has to be opened again.
- A link's colors are ignored if they aren't in just that form for the herd's level, if they change or blank a given, or if the link names no herd. The link then does what it would without them.

### Saving

- Each herd's colors and notes are saved in the browser and reach other tabs, whether they came from you or from a link.
- Your place is the herd that you last opened, or whose colors or notes you last changed, in any tab. Coming to a herd by Back or Forward opens it, but switching to its tab doesn't. Each level's button leads to your place at that level, and an address that names no herd opens the latest of those.
- A page that's loaded out of sight, whether ahead of time or in a background tab, saves nothing until it's first seen, not even your place. It then goes by what's saved at that moment.
- Tabs on different herds never cost each other a color, a note or a step for undo, whatever their timing. Nor does a tab that merely opens the same herd.
- **If two tabs change one herd at the same moment, either may win,** and the other's change and its undo are lost. Taking a link's colors is such a change. A moment is as long as a tab takes to hear of the other's save, which is longer while it's busy.
- If the browser refuses a save, the page says so. It keeps the change for as long as the tab is open, and tries again with each later save.
- Older versions of the page saved everything together, and the oldest saved no notes. That save is still read, for each herd and place that this version hasn't saved, and it's never changed. So a tab that's running an older version doesn't see what this one saves, and its changes to a herd that this one has saved aren't seen here.
- Damage to one herd's saved game costs only that herd, which starts afresh. If it's only that the notes couldn't have been made on that herd, they're dropped and the colors are kept. If an older save is cut short, the colors and notes after the cut are lost. Damage that leaves a game which you could have made can't be noticed.
- The page warns of damage, at the latest when a herd that it cost is opened. The warning stays until you dismiss it or change a color or a note yourself, and is never given again for the same damaged save. Another tab that's already showing it goes on until you do the same there.

## What's proved, and what's only tested

The proofs hold for every herd, coloring and set of notes. They're about what the code works out, and none is about what's drawn. Any index or `require` that isn't proved is checked on each call.

**Herds.** It's proved that a herd's plates, homes and pairs are just those of its animals. Every puzzle has exactly one solution, which can be deduced without guessing, by steps within its level's limit. That's because each draft is solved by deduction before it's used, and it isn't proved that making a puzzle ends or doesn't panic. It's only tested that each level has its own animals, that givens are few, and that every herd opens as it always has. The tests pin the first forty herds at each level, and slow/every_herd.stet pins them all.

**The board.** It's proved that a herd counts as solved just when it meets the rules, and that every repeat and broken pair is reported, and no others. No move, saved game or link can change a given or the puzzle, since each is checked against them as it comes. A saved game that fits is picked up with all of its colors, and with its notes if they could have been made.

**Brushes and notes.** It's proved that a brush changes only its own plate's color or notes, and never both, and that the notes change as the rules say. No note stops a plate being painted, and crossing out or restoring changes no color and no other note. A new note is checked first, so no given has one and no plate has all three. Which color a press paints, and which home a tag crosses out or restores, are only tested.

**The checklist.** It's proved that each run's status, homes and tags follow the rules, with no home listed twice, and that a run gets colored in wherever it's listed, without lighting up a herd on which nothing was lit. If no plate is wrong, there's no repeat or broken pair, and the plates are never blamed. If no waking note is wrong either, each run's true home is listed.

**Hints.** It's proved that there's a hint until the herd is solved, and that it points out just the wrong plates, or else just the wrong notes, or else a step that agrees with the solution. The step's reasons are true, rule out every other color or home, and are as few as the rules allow. No other step takes fewer, or wins a tie with it. Following a hint changes something, leaves no plate wrong, loses none that was right, and removes just the notes that it pointed out. Working out a hint ends, and neither that nor the checklist panics, unless the stack or memory runs out. A hint's words and numbers are only tested, against a plain model. It's also only tested that following hints from the start keeps within the level's limit, which slow/every_herd.stet tries for every herd.

**Links.** It's proved that colors are written in the form above, and that nothing in another form is read, since the letters are written out again and compared. A link that was copied from the herd gives just the plates that were copied. Any other changes no plate, and none changes a note. A link counts as having to ask just when the rules say, and a level and a number are read back as their herd. Putting those in the address and taking them out are only tested, as are copying, asking and waiting for a yes.

**Saving.** It's proved that no two games or places share a key, that saving a game sets no other game or place, and that moving your place sets no game. A herd that's made your place is then read back as the latest one and as its level's place, and the other levels' places stay as they were. Each text that's set is offered to the browser, and the tab reads it back whether or not the browser took it. Those proofs end at the calls to the browser's storage, so they suppose that it keeps what it takes, and that no other tab writes meanwhile. The rest of saving is only tested: when your place moves, that games read back, the warnings, damage, older saves, hidden tabs, and what tabs do to each other. Tabs are compared with a plain model, both taking turns and acting at once, and test/real_tabs.mjs races real ones.

**The page.** The controls, the keys, undo and leaving a solved herd alone are only tested, and the drawing is read back over drawn games at each level. Tests in Chromium measure these:

- The page fits windows from 340 wide, and at 768 high the whole toolbar is in view at widths from 992 to 3840.
- At 1366 by 768, hints of five and seven sentences fit with the whole checklist, and "Link copied" covers neither. Tags and numbers cover no mark's sign, though a tag does hang in front of the top of a mark's line.
- A link's question is in view and covers no plate, at four sizes from 360 by 640 up.

The animations, how legible notes are, and that the link to copy by hand starts out selected were only looked at. What a screen reader says was only checked by its labels.

## The code

It's all in site/src, where a file's tests and styles have its name.

| Part | Files |
|-|-|
| The puzzle | runs, herd, rules, moves, covers, deductions, puzzles, levels, generator, puzzle_ids |
| What a hint has to be, for the claims | steps, with lemmas in proofs/ |
| A game of it | board, notes, brushes, standings, hints, links |
| The page's state | game (the open herd and undo), attention (the hint and the chosen run), controls (the brush and Notes), keyboard |
| Getting to a herd | address, arrival, navigation, link_question |
| Saving | saves, which joins save_keys, saved_games, places, older_saves, damage and stored_texts (refused writes) |
| Words and positions | wording, explanations, geometry |
| The herd's picture | meadow, stegosaurus, plate, marks, spotlight, hint_pins, ripple |
| The rest of the page | app, scenery, picker, toolbar, guide, hint_card, checklist, help, copy_link |
| Tests of the whole page | drawing.tests, and tabs.tests with tab_model.tests |
| What tests share | fixtures.tests, helpers.tests, page_helpers.tests |

A function such as `check_keeps` is what runs for the spec function just above it, `keeps`, and claims to give the same answer. They're written separately on purpose, as are the tests' models, so that one slip can't change both.

A puzzle is made again from its level and number each time that it's opened. So a change to the generator or the deductions may change the puzzle behind a link or a saved game. After such a change, run `stet run slow/every_herd.stet`, which takes a few minutes. The generator judges a step by `Question.difficulty` and not by its sentences, so explanations are free to change, as long as the claim on each level's sentences still holds.

The page uses Stet's look, icons, dialog, tabs, tooltips, shortcuts, toasts and undo. Toasts are only for a copied link and for trouble with saving, since the other messages have to stay beside the herd while the player thinks about them. Games aren't kept in `storage.records`, which loads and saves a moment late, so that the first screen would have to wait and a quick reload could lose a press.
