# Reviews

## 2027-01-09, at ca836b2

I drove the built page in Chromium, and found one bug.

### Bug: a tab that's loading wipes out what another tab has just saved

**Input.** In a new browser profile, middle-click these two links a fifth of a second apart, or open them together:

    ?level=hard&herd=6&colors=xxxxgxgxxrx-xrgxbxgxxrx-xrxxbggrxrx
    ?level=easy&herd=1&colors=bbrxxgx-xxxrrxrx-xxxbxxx-xxbxxrxx-xgxxbxx

**Right answer.** Each tab shows its link's colors, and both are saved. The ticket says that a link "shows that herd with the link's colors" and that "they're saved like any others". The links are to different herds, so neither should touch the other.

**What it did.** One tab, usually Hard 6, ends up with only its givens. There's no notice and nothing to undo. The colors have left the address and aren't saved, so a reload doesn't bring them back. That happened in 10 of 10 tries with the clicks 0.1 or 0.2 seconds apart, and in none of 15 at 0.3 seconds or more.

**The player's own moves are lost too.** On Easy 1, paint plate 4 of animal 1. Open plain `?level=hard&herd=6` in a second tab, and 0.15 seconds later paint plate 3 in the first. It should stay red. It turns red, goes blank again by itself, and Undo is disabled, so the earlier step can't be undone either (5 of 5 tries). With the second tab's processor slowed four times, it still happened at half a second (4 of 5).

### For the owner to decide

README.md allows these, but each can cost a player their work.

- **Colors that a link replaced are easily lost for good.** Paint plates 4 and 5 of animal 1 on Easy 1, and open the Easy link above. The one undo is gone after opening the link again in that tab, reloading, or going to Herd 2 and back. In the last case the notice still says "Undo brings yours back". If the link opens in a new tab, the player's first tab loses their colors with no notice and no undo, so closing the new tab loses them for good. A link with only the givens wipes a solved herd in the same way.
- **One unreadable entry in what's saved starts every herd afresh, and the page doesn't say so.** I saw that with a save that was cut short, and with an unknown color on another herd. I had to edit the save by hand for both.

### Noticed, and not counted as bugs

- At 768 high and from 992 to 1010 wide, Hint is below the window's edge until the page is scrolled.
- README.md says that a tab from before notes drops every herd's notes when it saves. A build of da183af kept them, and said "Your changes couldn't be saved on this device" instead.

### Tried, and found right

- 4,613 random steps on 69 herds, against a separate model of README.md's rules: painting, notes, tags, links, reloads and 1,977 hints. Each herd had one solution. The plates, repeats, checklist and tags agreed, as did the number of broken pairs, and each hint's step and number of sentences.
- slow/every_herd.stet passes for all 29,997 herds. None of the first 300 Medium or Hard herds can be solved by Easy's steps.
- Links with odd, escaped, doubled or very long colors, a blanked given, a `#`, other parameters, and odd herd numbers.
- Back and Forward around a link, restarting the browser, and full storage, which the page reports.
- The real clipboard, and a refused one, where the link is shown whole and selected.
- Held keys on the buttons and in the help, a double click on a tag, and whether each plate and tag takes its own presses at 1366 and 390 wide.
