# Every Flush Just Once

A logic puzzle on a web page. Color the plates of a stegosaurus herd red, gold or blue, so that each of the twenty-seven runs of three colors appears exactly once along their backs.

It's written in Stet, whose pages are experimental, and it has only been tried in Chromium.

    stet run --watch    # serves it at http://127.0.0.1:8080
    stet test           # runs the tests, some of which need Chromium
    stet test --scripts # also plays the built site in real tabs
    stet prove          # proves the claims
    stet release        # writes the site to site/dist

## How to play

- **Press a plate** to cycle its color, or pick a brush first. A right click erases. Plates with a white rim are given.
- **The checklist** has every run, with a count and a little map of the homes where it could still go. Point at a run or press it to see those homes on the herd, and press one of its tags to put it there. Once you've pressed a run, pointing at another doesn't take its place.
- **Notes** pencil in what you've ruled out. Turn them on with the switch by the brushes, or N, and a press crosses out a color on a plate or a home for a run.
- **Hint** finds the step that's quickest to explain, and pins its reasons on the herd. If any plates are wrong it shows those instead, and failing those, any wrong notes.
- **There are three levels** of 9,999 herds each. Colors and notes are saved in the browser, and the address always names the open herd, so it can be sent to a friend.
- **Copy link** copies an address that has your colors too, to ask a friend for help or to carry on elsewhere.
- **The ? button** has the rules with pictures, and the keys. Holding a key counts as one press, apart from the arrows, undo and redo.

## The rules

- A run is three neighboring plates, read from head to tail. Runs overlap within an animal, and never continue onto the next.
- Where two animals stand side by side, plates joined by a mark match, and plates with no mark differ. Marking every match lets most puzzles get by on about ten givens, or eight or nine at the harder levels.
- A repeated run lights up everywhere that it appears. A pair that goes against its mark, or its lack of one, lights up too.
- A run "could still go" in a home if coloring it in there would recolor no plate, and make no new repeat or broken pair. The checklist looks no further ahead than that.
- A hint is a plate with one possible color or a run with one possible home, whichever takes fewer sentences to explain. In a tie, a plate beats a run, an earlier plate beats a later one, and runs go in the checklist's order.
- A plate's hint accounts for both of its other colors. A mark does that in one sentence. Otherwise each color takes its own, even if both would repeat the same run, and then the two numbers stand side by side on the herd.
- A run's hint uses the fewest sentences that rule out all of its other homes. One sentence covers the homes that would break one pair, or those that would repeat one run, or, last, those that have a plate of the wrong color. Each crossed-out home carries the number of the first sentence that's true of it.
- Easy herds can be solved by steps of at most two sentences, medium ones four, and hard ones seven. A level only sets the longest step, so a Hard herd may need no long ones.
- Easy herds have 6 to 18 givens, Medium 4 to 16 and Hard 5 to 11. They stay as they are, so that a link always opens the same herd.
- A solved herd ignores presses, until it's started over or the last step is undone.
- Start over doesn't ask first. It can be undone like any other step.
- Undo goes back no further than when the herd was opened, or last changed in another tab. The one exception is a link's colors, below.
- The player's place is the herd that they last opened, or whose colors or notes they last changed, in any tab. Coming to a herd by Back or Forward opens it, but switching to its tab doesn't.
- Each level's button leads to their place at that level, and a link that names no herd opens the latest of those.

### Saving

- Tabs on different herds never cost each other a color, a note or a step for undo, whatever their timing. Nor does a tab that merely opens the same herd.
- **If two tabs change one herd at the same moment, either may win,** and the other's change and its undo are lost. Taking a link's colors is such a change. A moment is as long as a tab takes to hear of the other's save, which is longer while it's busy.
- Damage to one herd's saved game costs only that herd, which starts afresh. If an older save is cut short, the colors and notes that come after the cut are lost. Damage that leaves a game which the player could have made can't be noticed.
- The page says that something saved couldn't be read, at the latest when a herd that it cost is opened. It says so until the player dismisses that or changes a color or a note, and then never again for the same damaged save. Another tab that's already saying so goes on until they do the same there.
- If the browser refuses a save, the page says so. It keeps the change for as long as the tab is open, and tries again with each later save.
- Older versions of the page saved everything together. That save is still read, for each herd and place that this version hasn't saved, and it's never changed. So a tab that's still running an older version doesn't see what this one saves, and its changes to a herd that this one has saved aren't seen here.

### Notes

- Notes is off when the page loads. While it's on, a color's brush or key crosses that color out on a blank plate, or restores it. Crossing out a plate's last color does nothing.
- The cycling brush then steps a blank plate through red crossed out, gold instead, blue instead, and none. From two crossed out it goes to none. Neither kind of brush does anything to a colored plate.
- With Notes on, pressing a run's tag crosses that home out for that run. With Notes on or off, pressing a crossed-out tag restores it. Either way, the run stays chosen.
- With Notes on or off, erasing clears a plate's color or, if it's blank, its notes.
- A plate's notes sleep while it's colored, and a run's while it appears on the herd. Sleeping notes aren't shown and count for nothing, but come back afterwards.
- The checklist leaves out of a run's count and map each home that's crossed out for it, or that needs a crossed-out color. A crossed-out home keeps a struck-through tag, if it would otherwise have a tag. One that needs a crossed-out color has none, even if it's crossed out as well.
- A run that would have homes but for notes says "Your notes leave it nowhere to go", and doesn't blame the plates.
- A waking note is wrong if it crosses out what the solution has there. If no plate is wrong, Hint points out all the wrong notes, and its button removes just those. Otherwise it's the hint that there would be without notes.
- Notes never color a plate, or stop the player painting one. They never change what lights up, whether the herd is solved, or which step a hint gives and why. A hint's button colors its step in, even with Notes on.
- Notes are saved with each herd's colors, and reach other tabs as colors do. A game that was saved without notes opens with its colors. So does one whose notes couldn't have been made on its herd, and those are dropped as damage.
- Each press that changes notes is one step for undo, and puts a hint away. Start over clears notes too, and a solved herd ignores note presses.

### Links

- Copy link copies the page's whole address, with `&colors=` and the plates at the end. Each plate is r, g or b, or x if it's blank. The animals go from the top, each from head to tail, with a hyphen between them. Wrong plates go as they are, and notes don't go.
- The page then says "Link copied". If the browser refuses, it shows the link, selected, to be copied by hand. Copying works on a solved herd too, and changes no plate, note, hint or step for undo.
- Opening such a link shows its herd with its colors, which are saved and reach other tabs like any others. The address goes back to naming just the level and herd.
- A link that would change or blank any of the player's own colors asks first, and shows theirs meanwhile. Only "Use the link's" replaces them, even on a solved herd. "Keep mine", Escape, a reload, leaving the herd and closing the tab all keep theirs, and the link then has to be opened again. The rest of the page waits for the answer.
- A link that keeps all of their colors opens without asking.
- Either way, taking a link's colors is one step for undo, and the player's notes stay. If they had colored nothing there, or had just the same colors, there's nothing to undo.
- A page that's loaded out of sight, whether ahead of time or in a background tab, saves nothing until it's first seen, not even the player's place. It then goes by what's saved at that moment.
- Colors are ignored if they aren't in just that form for the herd's level, if they change or blank a given, or if the link names no herd. The link then does what it would without them, so what's saved is left alone.

## What's proved

These hold for every herd, every coloring and any notes. They're about what the rules work out, and not about what's drawn or what the browser keeps. A home is a place for a run, and a reason is one sentence of a hint.

| Rule | Where |
|-|-|
| Each animal has just its own plates, numbered from head to tail. The homes are just the sets of three plates in a row on one animal, and the pairs are just the plates that stand side by side. | herd.stet |
| A herd counts as solved just when every plate is colored, all 27 runs appear once each, and pairs match where they're marked and nowhere else. | rules.stet, board.stet |
| Every puzzle has exactly one solution. It can be deduced from the givens, without guessing. | puzzles.stet |
| Easy, Medium and Hard herds can be solved by steps of at most two, four and seven sentences. That the hints from the start keep within that is only tested. Nothing says that a herd needs such long steps. | generator.stet |
| Every repeat and every broken pair is reported, and no others. Notes make no difference to those, or to being solved. | board.stet |
| A press with a brush changes its own plate's color or notes, never both, and nothing else. The notes change just as the rules above say, and no note stops a plate being painted. Which color the press gives it is only tested. | brushes.stet |
| Crossing out or restoring changes no color and no other note, and coloring changes no note. No plate has all three colors crossed out, and no given has any. That pressing a tag crosses out or restores just its own home is only tested. | board.stet |
| A saved game that fits its puzzle is picked up with all of its colors, whatever its notes are, and with its notes if they could have been made. | board.stet |
| Painting a plate changes just that plate, and a run that the checklist offers gets colored in. No move, saved game or link can change a given plate or the puzzle. | board.stet |
| The checklist calls a run placed if it appears once, and repeated if more often, and lists just those homes. No home is listed twice. | standings.stet |
| An unused run lists just the homes where it could still go, less those that waking notes rule out. Each has a tag, and so does a crossed-out home that would otherwise be listed. If it has no home, the notes are blamed just when there would be one without them. | standings.stet |
| Putting a run in a home that the checklist offers never lights up a herd on which nothing was lit. | moves.stet |
| A player with no wrong plate is never told of a repeat, a broken pair or a run that the plates leave nowhere to go. If no waking note is wrong either, the checklist's entry for each run includes its true home. | board.stet, standings.stet |
| There's always a hint until the herd is solved, whichever plates were colored first. | puzzles.stet, hints.stet |
| A hint reports wrong plates just when there are some, and lists just those. Failing those, it reports wrong notes just when there are some, and lists just those. Any other hint is the step that the plates alone give, and agrees with the solution. Following a hint changes something, leaves no plate wrong, loses none that was right, and removes just the notes that it pointed out. | hints.stet |
| Each reason is true of the colors or homes that it's given for, and between them a hint's reasons rule out every other color of its plate, or every other home of its run. Only a mark stands for two colors. The other copy that's found for a repeat really has that run. | deductions.stet, moves.stet |
| A plate takes one reason if a mark settles it, and otherwise two. No smaller set of true reasons rules out all of a run's other homes. | deductions.stet, covers.stet |
| No step that the rules allow has fewer reasons than the one that's hinted, and ties go in the order given above. | hints.stet, steps.stet |
| Working out a hint ends, and neither that nor the checklist panics, unless the stack or memory runs out. | hints.stet, standings.stet |
| No two herds or places are saved under one key. A herd's level and number are read back from a link as that herd. | progress.stet |
| Saving a game asks for only that herd's key to be written, and moving the player's place for no game's and no other level's. The writing itself, which also retries what the browser refused earlier, is only tested. | saves.stet |
| Colors are written for a link in the form given above, and are read back as just those colors. Nothing in another form is read. Colors that were copied from the same herd give just the plates that were copied, whatever the player had before. Any other colors change no plate, and no link changes a note. Putting colors in an address and taking them out again are only tested. | links.stet, board.stet |
| A link counts as having to ask just when taking its colors would change or blank one of the player's own. That the page then asks, and waits for a yes, is only tested. | links.stet |

The proofs don't cover these:

- **That colors and notes stay saved.** Writing them to the browser, reading them back, what tabs do to each other and reading a damaged save are only tested.
- **The controls, and game.stet.** They decide which plate or run a press is for, and whether a tag puts its run down or changes a note. They also undo steps, and put a hint away when the board changes.
- **The words of a hint.**
- **That making a puzzle ends,** and doesn't panic.

## What's checked as it runs

A draft is tried by the deductions before it becomes a puzzle, and a saved game or a link's colors are compared with the puzzle's givens before they're used. A link's colors are also written out again, and refused unless that gives the same letters. A new note, or a saved game's notes, are checked against the herd and for a plate's last color before they're kept. Any index or `require` that isn't proved is checked on each call.

## What's only tested

- That every level and number opens, and with the same givens and marks as ever. The tests pin the first forty at each level, and slow/every_herd.stet pins them all.
- That following hints from the start takes at most two, four or seven sentences a step. The tests draw herds, and slow/every_herd.stet plays them all.
- That puzzles have few givens, which is tested for nine herds at each level. A plain search also counts their solutions.
- A hint's words, and that each crossed-out home is under the first sentence that's true of it. They're compared with a plain model over drawn games.
- That each level has the animals that it lists.
- That the page draws the board's own marks, repeats, broken pairs, notes, tags and checklist. They're read back from games at each level, with and without mistakes and notes.
- Saving, undo, the Notes switch, what a tag does, putting hints away and leaving a solved herd alone. Two tabs take turns, and are compared with a plain model after each step.
- That tabs which act at the same moment cost each other nothing. That model is also run with tabs that hear of each other's saves late, and test/real_tabs.mjs races real ones.
- That a page saves nothing until it's seen, in a hidden tab and in one that Chromium prerenders.
- The player's place, against a plain model of three tabs, and after Back in Chromium.
- That damage costs only its own herd, and is reported until the player plays on. Saves are damaged at drawn places, and one older save at every place.
- That a change which the browser refuses is kept in its tab, and saved later.
- That Copy link copies the whole address and changes nothing in the game, and that opening a link asks when it has to, saves its colors, clears them from the address and can be undone if the player had any. Those are in the two tabs' model too. A browser that refuses to copy is played by a fake.
- That Copy link fits windows from 340 wide, and that at 1366 by 768 its notice covers neither a hint nor the checklist. That the link to copy by hand starts out selected was only looked at.
- That an older save opens with its colors, notes and places, and one from before there were notes with its colors.
- That a link's question is in view and covers no plate, at four sizes from 360 by 640 up.
- That the whole toolbar is in view at 768 high, at widths from 992 to 3840.
- That hints of five and seven sentences fit at 1366 by 768 with the whole checklist, and that their tags and numbers cover no mark's sign. A tag does hang in front of the top of a mark's line.
- That the tags on the herd are for the run that was chosen, or else the one that's pointed at, over drawn mixes of mouse and keys.
- That a held key does no more than a press, on a plate, a tag, a checklist entry, Hint and Copy link.
- Everything else on the page: where things are drawn, which brush is used, the keys, and fitting a phone. The animations, and how legible notes are, were only looked at. What a screen reader says was only checked by its labels.

## The code

It's all in site/src, with each file's tests and styles beside it.

| Part | Files |
|-|-|
| The puzzle | runs, herd, rules, moves, covers, deductions, puzzles, levels, generator |
| What a hint has to be, for the claims | steps, with lemmas in site/src/proofs |
| A game of it | board, notes, brushes, standings, hints, links |
| What's saved | progress, older_saves, saves |
| Words and positions | wording, explanations, geometry |
| State | game, keyboard |
| The herd's picture | meadow, stegosaurus, plate, marks, spotlight, hint_pins, ripple |
| The rest of the page | app, scenery, picker, toolbar, guide, hint_card, checklist, help, copy_link, link_question |

A puzzle is made again from its level and number each time that it's opened. So a change to the generator or the deductions may change the puzzle behind a link or a saved game. After such a change, run `stet run slow/every_herd.stet`, which takes a few minutes. The generator judges a step by `Question.difficulty` and not by its sentences, so explanations are free to change, as long as the claim on each level's sentences still holds.

The page uses Stet's look, icons, dialog, tabs, tooltips, shortcuts, toasts and undo. Toasts are only for a copied link and for trouble with saving, since the other messages have to stay beside the herd while the player thinks about them. Games aren't kept in `storage.records`, which loads and saves a moment late, so that the first screen would have to wait and a quick reload could lose a press.
