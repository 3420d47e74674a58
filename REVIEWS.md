# Reviews

## 2027-01-09, at ca836b2

I drove the built page in Chromium, and found one bug.

### Bug: a tab that's loading wipes out what another tab has just saved

**Input.** In a new browser profile, middle-click these two links a fifth of a second apart, or open them together:

    ?level=hard&herd=6&colors=xxxxgxgxxrx-xrgxbxgxxrx-xrxxbggrxrx
    ?level=easy&herd=1&colors=bbrxxgx-xxxrrxrx-xxxbxxx-xxbxxrxx-xgxxbxx

**Right answer.** Each tab shows its link's colors, and both are saved. The ticket says that a link "shows that herd with the link's colors" and that "they're saved like any others". The links are to different herds, so neither should touch the other.

**What it did.** One tab, usually Hard 6, ends up with only its givens. There's no notice and nothing to undo. The colors have left the address and aren't saved, so a reload doesn't bring them back. That happened in 10 of 10 tries with the clicks 0.1 or 0.2 seconds apart, and in none of 15 at 0.3 seconds or more.

**The player's own moves are lost too.** On Easy 1, paint plate 4 of animal 1. Open plain `?level=hard&herd=6` in a second tab, and 0.15 seconds later paint plate 3 in the first. It should stay red. It turns red, goes blank again by itself, and Undo is disabled, so the earlier step can't be undone either (5 of 5 tries). With the second tab's processor slowed four times, it still happened at half a second (4 of 5).

### For the owner to decide

README.md allows these, but each can cost a player their work.

- **Colors that a link replaced are easily lost for good.** Paint plates 4 and 5 of animal 1 on Easy 1, and open the Easy link above. The one undo is gone after opening the link again in that tab, reloading, or going to Herd 2 and back. In the last case the notice still says "Undo brings yours back". If the link opens in a new tab, the player's first tab loses their colors with no notice and no undo, so closing the new tab loses them for good. A link with only the givens wipes a solved herd in the same way.
- **One unreadable entry in what's saved starts every herd afresh, and the page doesn't say so.** I saw that with a save that was cut short, and with an unknown color on another herd. I had to edit the save by hand for both.

### Noticed, and not counted as bugs

- At 768 high and from 992 to 1010 wide, Hint is below the window's edge until the page is scrolled.
- README.md says that a tab from before notes drops every herd's notes when it saves. A build of da183af kept them, and said "Your changes couldn't be saved on this device" instead.

### Tried, and found right

- 4,613 random steps on 69 herds, against a separate model of README.md's rules: painting, notes, tags, links, reloads and 1,977 hints. Each herd had one solution. The plates, repeats, checklist and tags agreed, as did the number of broken pairs, and each hint's step and number of sentences.
- slow/every_herd.stet passes for all 29,997 herds. None of the first 300 Medium or Hard herds can be solved by Easy's steps.
- Links with odd, escaped, doubled or very long colors, a blanked given, a `#`, other parameters, and odd herd numbers.
- Back and Forward around a link, restarting the browser, and full storage, which the page reports.
- The real clipboard, and a refused one, where the link is shown whole and selected.
- Held keys on the buttons and in the help, a double click on a tag, and whether each plate and tag takes its own presses at 1366 and 390 wide.

## 2027-01-09, at 1e9386c

I drove the released page in Chromium, looking where the review above didn't, and found two more bugs. The code hasn't changed since that review, so its bug still stands.

### Bug: a link that the browser only loads ahead of time replaces the player's colors

**Input.** On Easy 1, paint plates 4 and 5 of animal 1. In another tab, open a page on the same site that has just this, wait three seconds, and close it. Follow no link.

    <script type="speculationrules">
    {"prerender": [{"urls": ["/?level=easy&herd=1&colors=bbrxxgx-xxxrrxrx-xxxbxxx-xxbxxrxx-xgxxbxx"]}]}
    </script>

That page is how I made Chromium prerender the link, which is to run it out of sight. Chrome also does that by itself for an address that it expects to be chosen in the address bar, such as a link that was opened before. I couldn't try the address bar here, so I don't know how often a player would meet this.

**Right answer.** Easy 1 still begins `bbxrrgx`, since the player never opened the link. README.md also says that when a link replaces their colors, "the page then says so, and one undo brings theirs back".

**What it did.** Easy 1 begins `bbrxxgx`, and the player's colors are gone for good. They see no notice, and Undo is disabled. That happened in 6 of 6 tries, with the game's own tab still on the herd or not. With "prefetch" in place of "prerender", nothing was lost.

### Bug: after Back, the page remembers the wrong herd as the last one open

**Input.** Open `?level=easy&herd=12` and paint a plate. Open `?level=easy&herd=500` in the same tab, press Back, and paint another plate on Easy 12. Then either close the tab and open the page with no herd named, or press Medium and then Easy.

**Right answer.** Easy 12. README.md says that "a link that names no herd opens the one that was open last", and that's the herd that the player was just playing.

**What it did.** It opens Easy 500, in 7 of 7 tries. Easy 12 keeps its colors, but the player has to remember its number, and then edit the address or press Previous herd 488 times. A link to Hard 6 does the same, and that outlasts a restart of the browser. With Chromium's back/forward cache turned off, it opens Easy 12 (5 of 5).

### For the owner to decide

- **Should playing a herd make it the player's place again?** With Easy 12 open, open a link to Easy 500 in a new tab, close that, and go on painting Easy 12. Medium and then Easy now leads to Easy 500. README.md allows it, since "a link moves the player's place at its level", but a glance at a friend's link loses the player's place.

### Noticed, and not counted as bugs

- At 360 by 640, the notice "Undo brings yours back" covers the lower half of the toolbar, including the middle of Undo.
- With forced colors on a light background, as in a high contrast theme, the Notes switch looks the same on as off, and the checklist's maps can hardly be seen.
- At 844 by 390, a phone on its side, the herd is taller than the window, and a hint's words are out of view when Hint is pressed.
- Add `#x` to the address, press Following herd, and then Back. The address names herd 1 while herd 2 stays open.
- R does nothing to a plate on a Russian keyboard layout, though Ctrl+Z works.

### Tried, and found right

- The words and pins of 4,583 hints on 195 herds, with some plates colored out of turn, against a separate check. Each sentence was true of what it pointed to, and together they ruled out every other color or home. No number lay on another or on a mark's sign, and the checklist stayed in view at 1366 by 768.
- 1,800 random presses, taps and keys in two tabs that took turns, at 1366 and 390 wide. Nothing panicked, and the address and the saved colors always matched the page.
- Colors in a tab that was frozen, or left and reached again by Back, while another tab played. A browser that was killed a second after a press, and one that blocks storage.
- 15,000 saved herds, where a press takes about 0.15 seconds. Opening a Hard herd takes half a second with the processor slowed six times.
- Copy link over plain HTTP, by pasting what it copied, and a link through `/index.html`.
- Double presses on Next herd, Color it in and Back to the herd, by mouse and touch. The game's keys behind the open help, and after the focused button has gone.
- Eleven wrong notes at once, a herd full of clashes, and a phone 320 wide.
