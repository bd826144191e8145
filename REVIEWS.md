# Reviews

## 2027-01-09, of c314506

One bug. It loses saved work without a word, but needs two tabs and a slow hint, so it will be rare.

### Bug: what one tab saves while another waits for a hint is lost

1. In a browser with nothing saved, open the page with this after its address, and press "Serve them". The form dealt this family, for a motto of "go" 14 times.

       #family=gUpSgmhONFZmwpXbCAPCavkJYsCOxcBZD8KV2wICwmr5AGLACJDAazXCldsMC8Jq-QFiwDRWwFkIh0YQaBYCKLM4blPJcS6ARVRlbmJ5RE1haXJuwGs1wGs1wGs1wGs1wGs1wGs1wGs1wGs1wGs1wGs1wGs1wGs1wGs1wGs1pgU2BDgU3zDJcWbwAWPAFf7At7LAs5RGQW1lbGlhGCPAmmMCY8CiNcDG7MCzlEVJc2FhYxgswNfLA2PAojXAt7LAs5RIR2VydHJ1ZGUYJsAgDgRjwKI1wMbswLOURkVybmVzdBgvwCZdBWPAojXAxuzAG9hGQnJlbmRhGCnAJnsGY8CiNcC3ssAb2EVDcmFpZxg2wAosRE93ZW4YKkVKb25lcw

2. Play five heirs: saw words 1 to 3, engrave "go go go", saw words 1 and 2, engrave "go go go", and saw words 1 and 2. Craig is now at the bench, where "Hint" holds the page for 2 to 3 seconds.
3. Open the page in a second window, and fill in "Found a family" with "Fox" for each name and the motto "go".
4. Press "Hint" in the first window. A second later, press "Found them" in the second.

**The right answer:** the Foxes are kept. README.md says that your work is saved, and that no save changes another family's work. Its one exception was two saves "within a few milliseconds", and these are about a second apart.

**What it did:** the second window showed "The Chronicle of the Foxes", and went back to the Joneses when the hint appeared. The Foxes were gone from "Families", after a reload too. Neither window said so, and nothing was set aside. It happened in 4 runs of 4, and not when the Foxes were founded after the hint had appeared.

A life is lost in the same way. Engrave "go" in the second window, and give Craig the ring there during the wait. His life is told and then undone, and that window is left telling Brenda's.

Most hints are too quick for this. Of some 1,800 in games played by hints alone, the slowest took 0.4 s.

### For the owner to decide

README.md names each of these. I tried them, and they could hurt a player.

- **Trying another cut can cost later work.** Play three Ashdowns by hints and take all three back. Saw "trust" for Ada instead, and punch one word for Jasper. Go back to Ada's first cut, and Jasper's first engraving is gone. "Hint" and "Clear" also replace a draft with no way back.
- **Your own link, from before a correction, doesn't return you to your chronicle.** Correct "Jnoes" to "Jones" after one life, and serve the old link. An unplayed second family takes the bench, so the work looks lost, though it's still under "Families".
- **One founded family that can't be read hides them all.** With one motto spoiled by hand, an undamaged family and its life went from the list too. There's a notice and the text is kept, but the page has no way to bring it back.
- **Saved work that's refused vanishes with no notice,** with every life after it. The owner has accepted this, and I could only cause it by editing the storage.
- **A link with a changed letter can open as another family,** such as "The Joneses of Tenbx", with no warning.
- **Some plain English isn't read as it was engraved.** Saw "trust" for Ada, and add "before gold" after "home" for Jasper. No reading has "never leave home before gold". He takes "Home before gold; keep gold; love; never leave.", and spends. The bench does forecast that.
- **Two tabs that save in the same millisecond** lost a life in 7 tries of 8. At 5 ms apart, none was lost.

### What else I tried

All of it was on the built page, in Chromium only.

- 141 random games, half of them with founded families, against a model of my own: the fit, the circular order, every reading, the heir's choice and each credited decision. They included plain bands, rings with no advice, reloads and taking back. Nothing differed.
- Some 300 foundings, most with repetitive mottoes, of which the slowest took 0.25 s. The fullest ring, and the longest names on a phone.
- Names with emoji, accents, Hebrew, invisible characters, "HOME" and "$&", through a reload and a link. Links that were cut short, lengthened, badly escaped or 100,000 characters long.
- Storage that's full, blocked, cleared or unreadable. Correcting a family while another tab asks whether to forget it or begin it again. Double clicks and taps where a button gives way to the bench.

Two oddities do no harm. A tab that's telling a life retells another family's last one if a second tab serves that family. An heir in "Edinburgh.", with the full stop, is offered a move to Edinburgh.

## 2027-01-09, second review, of 825f94d

One small bug, which needs a tab that has been open since an earlier release. The code hasn't changed since the review above, so its bug and its list still stand.

### Bug: a tab from before founded families can no longer save

1. Build dfaf031, the last commit before founded families, with `stet release`. Open it, and play Ada with "Hint". Leave the tab open.
2. Serve today's release at the same address, and open it in a second tab. Press "Hint" for Jasper, and close that tab.
3. In the first tab, play Jasper, Lettie and Walter. Then reload.

**The right answer:** Joan is at the bench. README.md says that founded families are kept apart so that "a tab which is still running an earlier release can't harm them or be harmed", and nobody here has even founded one.

**What it did:** the first tab told all three lives, and after the reload Jasper was at the bench and they were gone. It did say "Your changes couldn't be saved on this device", but not that a reload would cure that. It happened in 4 runs of 4.

Nothing was lost if the second tab only opened the page, or only founded and played a family. A tab of 79b287d, the release before this one, saved as usual.

### For the owner to decide

- **If the browser is killed, the last minute or so of work is lost, with no notice.** I founded a family, played two lives, and killed the browser 30 seconds later. The family was gone, and founding it again deals other heirs. After 75 seconds it was kept, as it was when I quit properly after one second. `stet doc PAGES.saving` warns of this, but README.md just says that your work is saved.
- **A spiteful link can hold the page for a minute on each visit.** README.md says that an accent adds nothing to a name's length, so a town of "e" and 100,000 of U+0301 is accepted. Its link has 267,000 characters, and the invitation took 17 s to appear. "Serve them" then took 62 s, and a reload 61 s. With 10,000 accents, each took under a second.
- **A change to the grammar rewrites saved lives without a word,** as README.md says that it may. In a5e6769, saw "trust" for Ada, and add "and family" after "home" for Jasper. He stays single and sails. Today's page opens that same chronicle with him married and at home.
- **The heir's arrow can't be seen in a light high-contrast theme,** where it's white on white. Nor can the saw's gauge. The text beside them still gives the reading and the millimetres.

### What else I tried

All of it was on the built page, in Chromium only.

- Saves from four earlier commits, and a link from the last release. They all opened, with the same rings.
- 3,000 random presses shared between two tabs, with founding, correcting, forgetting and beginning again. No press changed other work, and the tabs always showed the same family and lives.
- A tab that was frozen, or left and returned to by Back, while another played on. Back and Forward after a link, and a link that arrives over an open form.
- Double taps on "Begin again" where the question's own button lands under the finger, and Enter held down on it and on "Forget them". No second tap within 0.4 s got past the question, and nor did the held key.
- Every scene, and every dialog but the invitation, at 12 sizes from 280 px wide, with phones on their sides. Each control could be reached.
- Names typed through an input method, or with a byte order mark, a NUL or half a surrogate pair. Copying over plain HTTP, where the browser has no clipboard API.
- Hints on ten repetitive rings with 13 mm of new gold, which took at most 1.4 s, and a list of 100 founded families, which opened in 0.3 s.
