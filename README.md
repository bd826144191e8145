# The Words Inside the Ring

This page is a word puzzle that writes a family chronicle. You are the goldsmith, and one wedding ring comes back to you for six heirs in turn, from 1818 to 1997. Each time that you resize it, you have to cut or add words, and the heir then lives by whatever it has come to say about love, money and home. Your aim is to make all 18 of a family's choices turn out well.

## Run it and play

With Stet installed, run this, and open http://127.0.0.1:8080.

    stet run --watch

The Ashdowns' ring is on the bench, and has to shrink from 42 mm to 36 mm for Ada. She would do best to marry, save and leave home. But she is timid, and the bench shows that she would read "Never leave home; keep gold; trust love."

1. Press the word "never" on the ring, to mark it for the saw. Ada would now read "Leave home; keep gold; trust love.", and all three of her choices have a tick.
2. Press "Give it to Ada", and read her life. She marries a ferryman, keeps her purse shut, and takes the night coach to Edinburgh.
3. Press "Pass it on to Jasper". He inherits the words that you left, and needs a larger ring. So choose a + on the ring, and punch words into the gold that's added there.

"Hint" lays out the best work for the heir at the bench, with no thought for those to come. You can take the ring back from whoever last had it, and copy a finished chronicle. "How it works" explains the words, and "Families" has three more rings and lets you found a family of your own.

## The rules

Here *work* is one cut or one engraving, and a *draft* is work that's still on the bench. *The four* are the families that come with the page.

### The ring

- For a smaller finger you saw out one stretch of words, and for a larger one you add words at one joint. You may cut more than you need to, or leave new gold bare, but you must change at least one word. Only a plain band can be made smaller as it is.
- A letter takes 1 mm, and so does the star after each word. Only newly added gold can be engraved, so spare gold can't be used later. The drawing spreads it evenly between the words.
- Each heir's size is 34 to 56 mm, and 6 to 13 mm from the ring before.

### The heirs

- The circle has no beginning, so a reading may start at any word. It goes once round, and has to be a sentence in the page's small grammar of 35 words. If no reading is, the heir finds no advice.
- An heir takes the reading that agrees best with their temperament, above all on their *passion*, which is the one course that they want most. In a tie they take the one that reaches that matter sooner, and then go by the alphabet.
- On each matter they obey the first thing that their reading says, and follow their nature if it's silent.
- One clause can deny two things, as in "Never leave home and family" or "Fear not love and gold". It advises on each as it would on that thing alone, and the first decides if both are about one matter. The verb must be able to take both, and takes the second whenever the rest is still a sentence.
- If the reading goes against the heir's passion, the story says so: "Though she is timid, every reading tells her to leave home." Otherwise it begins "Being timid, she starts at…".
- An heir who marries leaves the ring to a child, wherever they've settled. Otherwise it goes back to a niece or a nephew.
- No heir is offered a move to the town where they live, whatever its capitals or accents. So an heir in Edinburgh is asked to Durham.

### Families of your own

**Founding.** Under "Families", press "Found a family". Type a surname, a bride, a groom and a town, and punch a motto of up to 56 mm. It must be a sentence from its first word. If it isn't, the form points out the first word that no sentence could have there, or says that it's unfinished. The wedding ring is as long as the motto, or 34 mm if that's more. The family is listed after the four.

**Names.** They appear as typed, but trimmed. Each has 1 to 30 characters, as a reader would count them, and at most 500 Unicode code points. So an accent counts toward the 500 and not the 30. A surname that ends in s, x, z, ch or sh, in either case, takes "es" in the plural.

**Their heirs.** Each founding deals six afresh, in the usual years, a woman and a man by turns. Their names differ, each temperament comes once, and exactly three need the saw. Each has a best course that's against their nature, and no two in a row have the same three.

**Sending.** "Copy their link" gives a link with the family and its heirs, and none of your chronicle. Opening it saves nothing until "Serve them", which adds the family, or returns you to it if you have it. Escape is the same as "Not now". A link that has lost its end, or whose family breaks a rule, can't be read and changes nothing.

**Correcting.** "Correct their names" changes the four names of a family that you've founded or received, and closing the form saves nothing. The names change wherever they appear, even in lives that are already written. A new town can change the place that a tale offers, but not what the heir decides. A link keeps the names that it was copied with.

**Telling them apart.** Two families are the same one only if their names, motto and heirs are all the same, and any others keep their work apart. So if either side has corrected the names, a link adds a second family, unplayed. A correction that would make two of yours the same is refused, since one chronicle would have to go. The form says so, and you can forget either first.

**Forgetting.** "Forget them" removes a family, its chronicle and its drafts. If they were at the bench, the Ashdowns take their place. Their link brings them back, unplayed. The four can't be forgotten or corrected.

### Your saved work

- Your work is saved in the browser as you go, including what's on the bench. Whatever you did five seconds or more before a crash comes back a moment after the page opens. If the browser won't keep the backup for that, the page says so once a visit.
- An heir has a draft for each different run of work before them, which is laid out whenever that run is made again. "Hint" and "Clear" replace just the one on the bench. Each heir keeps the 50 that were most recently changed. Taking the ring back counts as a change, looking at a draft doesn't, and one that has been cleared isn't counted.
- All tabs show the same family and the same bench. One that has missed a change catches up at its next save. It says so if it has to ignore the press, as when its heir has already had the ring or the family's names have been corrected. The same goes for a hint that's ready too late, and for a press that has to wait for recovery from a crash.
- If another tab corrects or forgets a family while you're correcting it, your form says so and can't be saved.
- If saved work can't be read, the four show as not begun, or the founded families aren't listed. A notice says that it hasn't been erased, and you can play on. The notice stays until the next save in its place, which sets the unread text aside.
- A tab that's still running an earlier release goes on saving, and each tab shows the other's work.

## Limits

- The page has only been tried in Chromium, and Stet's pages are experimental.
- The heir's arrow and the saw's gauge can't be seen in a light high-contrast theme. The text beside them still gives the reading and the millimetres.
- The grammar lacks some good English, such as "Seek love but not gold", "Marry before travel", "Keep gold not", "Leave home and family never" and "Never seek luck before gold". Nor can three things follow one verb, or two come before a verdict such as "fades".
- Only your work is saved, and heirs read it by today's grammar. So a new form of clause may change what a saved life says and how it goes, though every life and every ring's words are kept. It could also make an old link unreadable.
- A link with a full stop after it can't be read. One that has been altered, and still keeps every rule, gives a different family.
- **If two tabs save within a few milliseconds, one's save can be lost with no notice.** With thousands of drafts, that window can be a tenth of a second.
- One founded family that can't be read hides them all.
- Saved work that can be read, but breaks the rules, gets no notice. It's hidden, and is erased when that family's ring is next given or taken back.
- A family that was saved with a name over the limits still opens, if slowly, and can be corrected or forgotten.

The last three limits only concern a tab that's still running a release from before there were backups.

- Among the drafts that it has made since this release last saved, it keeps just one for each heir.
- Its saves needn't outlast a crash. What it does after one is kept beside what's recovered, and counts as the newer. But if it also changed the same lives, draft or names just before the saves that the crash took, there's no telling which came first. The backup then stands, unless the tab has only added lives to it.
- If it's from one of the first releases with founded families, it may say that it can't save until it's reloaded.

## What must always hold, and what's proved

Each rule in bold must always hold. The proofs don't show that the page draws the right thing, calls the right rule or answers soon. They also take its word for how wide a word is, which clauses the grammar has, what each word means, and which choices turn out well and how many. Those are only tested.

### In the game

**The inscription always fits the band.** It's proved that no ring's words are longer than its band, that new words fit in the added gold, and that each heir's ring is their size. Work is accepted just when it uses the right tool, changes a word and fits (or shrinks a plain band), and the next heir's ring can always be made. That each word is drawn on its own piece of gold is only tested.

**Surviving words keep their circular order.** This is proved for cuts and engravings. So is that choosing a word marks no other for the saw, and that just the unmarked words are kept. It's only tested that a press lands on the word under it, and not on its twin elsewhere on the ring.

**The ring goes down the family.** It's proved that the heirs have it in turn, each as the last one wore it and the first as it was at the wedding, and that each reads it by their own temperament. Saved work is kept up to the first piece that's refused. Where each heir lives, whose child they are and which town they're offered are only tested.

**An heir chooses only among readings that form a sentence, or finds no advice.** This is proved, and so is that they find the same sentence whichever word is stored first. They take a reading that grants their passion if there is one, and never pass over one that suits them better on one matter and no worse on the others. In a tie they reach their passion sooner. Each temperament's nature, the tie-break by the alphabet, and how words are divided into clauses where there's a choice are only tested.

**Every decision credited to the ring follows from that heir's reading.** It's proved to be what the reading's first clause on that matter advises, and that clause has a word about the matter. Each of the 17 forms of clause advises as it should, and an heir follows their nature only where the reading is silent. The one proof about the prose is that a reading's story begins with "Though" just when every reading goes against the heir's passion. The rest of the story, the tales and the totals are only tested.

**The bench ticks just the choices that would go well, and a hint is the best work for its heir.** It's proved that the forecast is made from the very words that the heir would be given, that a hint's work is accepted, and that no other would make more of their choices go well. The ticks, the icons and what the old master says are only tested.

### In a family of your own

**All 18 choices can turn out well.** It's proved that a family is only added with work that does that. Its motto is a sentence and sets the ring's size, no two heirs share a name or a temperament, and each has a best course that's against their nature. All this holds because it's checked on every founding and every link. It's also proved that a family is dealt with the names and the motto that you gave. It's only tested that dealing ends, that a good link is let in, and that the heirs keep their other rules.

**The form points out the first word that no sentence could have.** This is proved for sentences of any length. So is that a motto passes just when it's a sentence, and that a word is punched just when it fits. What the forms say, and when their buttons are disabled, is only tested.

**A family is only founded, received or corrected with names that the founding form would accept.** This is proved, and so is that no heir's name has more than 500 code points. A correction with such names is refused only if the family isn't one of your founded ones, or would become the same as another.

**Its motto and heirs never change, and are the same for everyone who has its link.** It's proved that no save changes them, and that a link decodes to the very family that it was made from. Copying and opening the link, and refusing one that has lost its end, are only tested.

**A correction changes nothing but the names.** It's proved that the family keeps its drafts, its place in the list and every ring and reading, from which the decisions follow, and that no other family or work changes. One that's refused, or that has the names as they were, changes nothing at all. It's only tested that the bench stays as it was, and that the page, other tabs, the copied chronicle and later links have the new names.

### In saving

These proofs say what one save does to the *ledger* that it starts from, which has the founded families and everyone's work and drafts. They don't cover storing it or recovering it.

**Work that the page has shown is lost only by the player's own choice, but for the limits above.** It's proved that serving a family changes no work, that giving adds one life, and that taking back undoes one and keeps its work as a draft. Giving, taking back and drafting are refused if the chronicle isn't the one that you were looking at, and change no other family's work. Beginning again clears only that family's work and drafts. It's proved that a tab stops to catch up before it saves, but only tested that it then has the latest ledger, and that the page shows what was saved.

**Working on one draft changes no other, until that heir has more than 50.** This is proved. That the one which then goes was changed longest ago is only tested.

**Founding, receiving or forgetting a family loses no other's work, in any tab.** It's proved that each leaves every other family, its work and its drafts as they were, that a new family starts unplayed, and that one you already have keeps its work. The four can't be forgotten, and no work on a forgotten family brings it back. Who is then at the bench, and the order of the list, are only tested.

**"Begin again" and "Forget them" ask first.** It's proved, on Stet's experimental model of a page, that neither acts without a yes. It's only tested that a yes acts on the family that was asked about, and that recovery only repeats one that an earlier release has done.

**Recovery from a crash never undoes newer work.** This is only tested, with Chromium killed, and with the storage put back to any earlier moment of a random game.

**Everything that was saved before still opens, and so does every link whose names are within the limits.** This is only tested. So are setting aside what can't be read, and saving beside an earlier release.

Some things are also checked as the page runs. Work meets the same refusals when it's loaded as when it's given, and a saved draft that the tools couldn't have made is ignored. Every family, however it was made or loaded, has a motto that fits its band and six heirs whose sizes go in the right steps.

## For programmers

    stet prove
    stet test --scripts
    slow/earlier_releases.mjs    # after any change to what's saved, or to the toolchain

The code is all in site/src. test/ and slow/ have scripts that drive a real Chromium, for crashes, busy tabs, awkward presses and earlier releases. saved/ is Stet's record of the saved types, and proofs/ has searches that `stet prove` saved.

| Files | What they have |
|-|-|
| words, grammar, meaning | The words, their sentences, and what those advise |
| ring, draft | Resizing, and work that's still on the bench |
| reading, chronicle | What an heir chooses and does, and the line of heirs |
| families, tales, story | The people, what life offers them, and the prose |
| names, wedding, dealer, charter, link | Founding, correcting and sending a family |
| master, band | The hint's search, and the geometry of the drawing |
| ledger | The proved rules of saving |
| keeper, backups, stored, merge | Storing a ledger and recovering it. Start with keeper |
| shop | The page's state |
| app, and the rest | The views |

The page uses Stet's look, icons, dialogs, toasts and tooltips. It leaves out extra/undo, because the saved list of work is already the history and outlasts a reload. It leaves out storage's `:unsent` area and `records`, because earlier releases wouldn't see what's saved there, and extra/data_table, because its short lists have nothing to sort or filter.

### What's stored

- The four's ledger is under the key "ledger". Founded families have another under "founded", so that a tab from before there were any can't harm them or be harmed.
- Text that can't be read is moved to "ledger.unread" by the next save for one of the four, or to "founded.unread" when a family is next founded or received.
- A ledger is written as dfaf031 would write it, which is the last release before founded families. So if 8bccdc6 has saved in the same browser, a tab from between those two can't save until it's reloaded.
- A stored ledger carries a duplicate of itself, which brings back the drafts that an earlier release throws away.
- Each save is also backed up to a file in the browser. That brings back what a crash has taken, and the saves that a busy tab of an earlier release has undone.
- A link also carries the solution that was found as the heirs were dealt. It's never shown, and is how the page knows that there is one.

### The tests

No proof can say what an English word or tale means, so the tests have second opinions, written by hand. Keep them apart from the code. When you change a word, a tale or a rule, change it there too, and never derive one from the other.

- phrasebook.tests has all 4,265 clauses and what each advises, and is compared with the grammar and the meanings in every case.
- tales.tests and story.tests have notes on all 72 outcomes and on each way to take advice, and are compared with the prose in every case.
- plain_reader.tests is a slow reader. It's compared with every temperament on random rings up to the largest band, and with the word that the form points out.
- plain_game.tests is a slow game. It's compared with random chronicles, eight of which are also read back from the page. It checks the rules of a founded family too, on random deals and on every one-byte change to a link.

The types in earlier_tab.tests are frozen copies of earlier releases', so never bring them up to date. The steps that page tests share are in steps.tests.

A known solution for each of the four, and for several founded families, is played through the page. The phone layout is tested, and so is that Tab keeps the bench's controls in view. Nothing checks the colours, the icons outside the bench's forecast, or that the phrasebook is good English.
