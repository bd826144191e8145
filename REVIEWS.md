# Reviews

## 2027-01-09, of c314506

One bug. It loses saved work without a word, but needs two tabs and a slow hint, so it will be rare.

### Bug: what one tab saves while another waits for a hint is lost

1. In a browser with nothing saved, open the page with this after its address, and press "Serve them". The form dealt this family, for a motto of "go" 14 times.

       #family=gUpSgmhONFZmwpXbCAPCavkJYsCOxcBZD8KV2wICwmr5AGLACJDAazXCldsMC8Jq-QFiwDRWwFkIh0YQaBYCKLM4blPJcS6ARVRlbmJ5RE1haXJuwGs1wGs1wGs1wGs1wGs1wGs1wGs1wGs1wGs1wGs1wGs1wGs1wGs1wGs1pgU2BDgU3zDJcWbwAWPAFf7At7LAs5RGQW1lbGlhGCPAmmMCY8CiNcDG7MCzlEVJc2FhYxgswNfLA2PAojXAt7LAs5RIR2VydHJ1ZGUYJsAgDgRjwKI1wMbswLOURkVybmVzdBgvwCZdBWPAojXAxuzAG9hGQnJlbmRhGCnAJnsGY8CiNcC3ssAb2EVDcmFpZxg2wAosRE93ZW4YKkVKb25lcw

2. Play five heirs: saw words 1 to 3, engrave "go go go", saw words 1 and 2, engrave "go go go", and saw words 1 and 2. Craig is now at the bench, where "Hint" holds the page for 2 to 3 seconds.
3. Open the page in a second window, and fill in "Found a family" with "Fox" for each name and the motto "go".
4. Press "Hint" in the first window. A second later, press "Found them" in the second.

**The right answer:** the Foxes are kept. README.md says that your work is saved, and that no save changes another family's work. Its one exception was two saves "within a few milliseconds", and these are about a second apart.

**What it did:** the second window showed "The Chronicle of the Foxes", and went back to the Joneses when the hint appeared. The Foxes were gone from "Families", after a reload too. Neither window said so, and nothing was set aside. It happened in 4 runs of 4, and not when the Foxes were founded after the hint had appeared.

A life is lost in the same way. Engrave "go" in the second window, and give Craig the ring there during the wait. His life is told and then undone, and that window is left telling Brenda's.

Most hints are too quick for this. Of some 1,800 in games played by hints alone, the slowest took 0.4 s.

### For the owner to decide

README.md names each of these. I tried them, and they could hurt a player.

- **Trying another cut can cost later work.** Play three Ashdowns by hints and take all three back. Saw "trust" for Ada instead, and punch one word for Jasper. Go back to Ada's first cut, and Jasper's first engraving is gone. "Hint" and "Clear" also replace a draft with no way back.
- **Your own link, from before a correction, doesn't return you to your chronicle.** Correct "Jnoes" to "Jones" after one life, and serve the old link. An unplayed second family takes the bench, so the work looks lost, though it's still under "Families".
- **One founded family that can't be read hides them all.** With one motto spoiled by hand, an undamaged family and its life went from the list too. There's a notice and the text is kept, but the page has no way to bring it back.
- **Saved work that's refused vanishes with no notice,** with every life after it. The owner has accepted this, and I could only cause it by editing the storage.
- **A link with a changed letter can open as another family,** such as "The Joneses of Tenbx", with no warning.
- **Some plain English isn't read as it was engraved.** Saw "trust" for Ada, and add "before gold" after "home" for Jasper. No reading has "never leave home before gold". He takes "Home before gold; keep gold; love; never leave.", and spends. The bench does forecast that.
- **Two tabs that save in the same millisecond** lost a life in 7 tries of 8. At 5 ms apart, none was lost.

### What else I tried

All of it was on the built page, in Chromium only.

- 141 random games, half of them with founded families, against a model of my own: the fit, the circular order, every reading, the heir's choice and each credited decision. They included plain bands, rings with no advice, reloads and taking back. Nothing differed.
- Some 300 foundings, most with repetitive mottoes, of which the slowest took 0.25 s. The fullest ring, and the longest names on a phone.
- Names with emoji, accents, Hebrew, invisible characters, "HOME" and "$&", through a reload and a link. Links that were cut short, lengthened, badly escaped or 100,000 characters long.
- Storage that's full, blocked, cleared or unreadable. Correcting a family while another tab asks whether to forget it or begin it again. Double clicks and taps where a button gives way to the bench.

Two oddities do no harm. A tab that's telling a life retells another family's last one if a second tab serves that family. An heir in "Edinburgh.", with the full stop, is offered a move to Edinburgh.
