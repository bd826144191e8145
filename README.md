# The Words Inside the Ring

A word puzzle that writes a family chronicle. You are the goldsmith, and one wedding ring comes back to you for six heirs in turn, from 1818 to 1997.

- For a smaller finger, choose a stretch of words on the ring to saw out. For a larger one, choose a joint and punch words into the added gold.
- The circle has no beginning, so each heir starts reading wherever it suits their temperament. The bench shows every reading, the one they'd take, and what they'd then do about love, money and home.
- Give them the ring, read their life, and pass it on. What you leave on the band is what the next heir inherits.

There are four families, and in each all 18 choices can turn out well. You can ask for a hint, take the ring back, and copy a finished chronicle. Your work is saved in the browser, including what's still on the bench, and whatever you did five seconds or more before a crash comes back a moment after the page opens.

You can also found a family of your own, correct its names, and send it to a friend.

It's written in Stet, whose pages are experimental, and it has only been tried in Chromium.

    stet run --watch             # serves it at http://127.0.0.1:8080
    stet prove
    stet test --scripts
    slow/earlier_releases.mjs    # after any change to what's saved

## Families of your own

**Founding.** Under "Families", press "Found a family". Type a surname, a bride, a groom and a town, each 1 to 30 characters and at most 500 Unicode code points once trimmed, and punch a motto of up to 56 mm. It must be a sentence from its first word. If it isn't, the form points out the first word that no sentence could have there, or says that it's unfinished. The wedding ring is as long as the motto, or 34 mm if that's more.

**The heirs.** Each founding deals six afresh, in the usual years, a woman and a man by turns. Their names differ, and each temperament comes once. Each size is 34 to 56 mm, and 6 to 13 mm from the ring before, and exactly three need the saw. Each heir has a best course that's against their nature, and no two in a row have the same three. The family is listed after the four, and plays as they do.

**Sending.** "Copy their link" gives a link with the family and its heirs, and none of your chronicle. Opening it saves nothing until "Serve them", which adds the family, or returns you to it if you have it. A link that has lost its end, or whose family breaks a rule, can't be read and changes nothing.

**Correcting.** A founded family's row has "Correct their names", whether it was founded here or received. The form has the surname, the bride, the groom and the town, with the limits of founding. Closing it saves nothing. Saving changes the names wherever they appear, even in lives that are already written, and leaves the row in its place and the bench as it was. A link has the names that the family had when it was copied. The four can't be corrected.

**Forgetting.** "Forget them" asks first, and removes the family, its chronicle and its drafts. If they were at the bench, the Ashdowns take their place. No work in a tab that missed this brings them back, but their link does, unplayed. The four can't be forgotten.

These must always hold:
- In every family, founded here or received, all 18 choices can turn out well.
- A founded family's motto and heirs never change, and are the same for everyone who has its link.
- Founding, receiving or forgetting one family loses no other's work, in any tab, and everything that was saved before still opens.
- After a correction, the family's motto, heirs and drafts are as they were, and so is every ring, reading and decision in its chronicle.
- A family is only founded, received or corrected with names that the founding form would accept.

## The rules it keeps

Here *work* is one cut or one engraving, and a *draft* is work that's still on the bench. The *ledger* is what's saved: the founded families, and everyone's work and drafts. An heir's *passion* is the one course that their temperament wants above all.

These must always hold:
- Work that the page has shown is lost only by the player's own choice, but for the limits that are given below.
- Working on one draft changes no other, until that heir has more than 50.
- Recovery from a crash never undoes newer work.
- Everything that was saved before still opens, and so does every link whose names are within the limits.

The proofs have these limits in common:
- They're about the rules, and don't show that the page draws the right thing, calls the right rule or answers soon. Just one is about the prose.
- Those about saving say what one save does to the ledger that it starts from, and don't cover storing it or recovering it. It's proved that a tab stops to catch up before it saves, but only tested that it then has the latest ledger, however long it has been busy. **If two tabs save within a few milliseconds, one's save can be lost with no notice.** With thousands of drafts, a save takes longer, and that can be a tenth of a second.
- They take the page's word for how wide a word is, which clauses the grammar has, what each word means, and which choices turn out well and how many. Those are only tested.

| Rule | Proved | Only tested |
|-|-|-|
| The inscription always fits the band. | No ring's words are longer than its band, new words fit in the added gold, and each heir's ring is their size. Work is accepted just when it uses the right tool, changes a word and fits, though a plain band can be taken in as it is. Whatever was done before, the next heir's ring can be made. | That a word's letters are drawn on its own piece of gold. |
| Surviving words keep their circular order. | A cut removes one unbroken stretch, and an engraving adds words at one joint. The rest follow on as they did. Choosing a word marks no other for the saw, and just the unmarked words are kept. | That a press lands on the word under it, and that a word which is on the ring twice isn't taken for its twin. |
| The ring goes down the family. | The first heir is handed the family's wedding ring, and each other the ring that the last one wore. The heirs have it in turn, and each reads it by their own temperament. Saved work is kept, up to the first piece that's refused. | Where each heir lives, and whose child they are. |
| Your work is kept. | Serving a family changes no work. Giving adds one life, and taking back undoes one and keeps its work as a draft. Giving, taking back and drafting are refused if the ledger's chronicle isn't the one that you were looking at. None of these changes another family's work or any other draft, except that an heir's 51st takes the place of their oldest. Beginning again clears only that family's work and drafts. | That the oldest draft is the one that was changed longest ago. That the page makes those saves and shows what was saved, after a reload or in another tab. That a ledger which can't be read gets a notice and is set aside. |
| What you did five seconds before a crash comes back, and undoes nothing newer. | | All of it: with Chromium killed, and with the storage put back to any earlier moment of a random game. |
| A tab of an earlier release goes on saving, and the page shows its work. | | All of it: against copies of two releases' types, and in slow/ against the releases themselves. |
| In a founded family, all 18 choices can turn out well. | A family is only added if it comes with work that makes all 18 turn out well. Its motto is a sentence and sets the ring's size, no two heirs share a name or a temperament, and each has a best course that's against their nature. All that holds because it's checked on every founding and every link. A family is dealt with the names and the motto that you gave. | That dealing ends for every motto. That a good link is let in. The limits on the heirs' names, the steps between their sizes, and that three need the saw. |
| The form points out the first word that no sentence could have. | No sentence of any length begins with the words up to and including that one, and each shorter beginning can be finished. A motto passes just when it's a sentence. A word is punched just when the motto would still fit in 56 mm. | What the form says, and when its button is disabled. |
| A founded family's motto and heirs are the same for everyone who has its link. | A link decodes to the very family that it was made from. No save changes a family's motto or heirs. | That the page copies and opens that link, and that one which has lost its end is refused. |
| Founding, receiving or forgetting loses no other family's work. | Each leaves every other family, its work and its drafts as they were. A new family starts unplayed, and one that you already have keeps its work. The four can't be forgotten. No work on a forgotten family brings it back, or changes anything. | Which family the page then has at the bench, and the order of the list. |
| A correction changes nothing but the names. | The family keeps its motto, its heirs, its drafts and its place among the others. Every life has the same ring and reading, from which the decisions follow. No other family or work changes. A correction that's refused, or that has the names as they were, changes nothing at all. | That the form makes that save and no other, and that closing it makes none. That the same family stays at the bench. That the page, other tabs, the copied chronicle and later links have the corrected names. |
| A family's names are ones that the founding form would accept. | A family that's founded, received or corrected has four trimmed names of 1 to 30 characters and at most 500 code points, and no heir's name has more code points than that. A correction with such names is refused only if the family isn't one of your founded ones, or would become the same as another. | What the form says, and when its button is disabled. Names aren't checked as they load, so a family that was saved with a longer one still opens, if slowly, and can be corrected or forgotten. |
| No heir is offered a move to their own town. | | All twelve destinations, in five spellings. |
| An heir chooses only among readings that form a sentence, or finds no advice. | The chosen reading is a sentence that goes once round the ring, and there's none only if no starting place gives one. If any reading grants the heir's passion, they take one that does. They never pass over a reading that suits them better on one of love, money and home, and no worse on the others. In a tie they take the one that reaches their passion sooner. | How words are divided into clauses where there's a choice, each temperament's nature, and the tie-break by the alphabet. |
| The circle has no beginning. | For a ring of any length and any words, an heir finds the same sentence whichever word is stored first. | That the pointer is drawn at their first word. |
| Every decision credited to the ring follows from that heir's reading. | A credited decision is what the reading's first clause on that matter advises, and that clause has a word about the matter. Each of the 17 forms of clause advises for or against as it should, given what its words mean. An heir follows their nature only where the reading is silent. | That each tale tells what was decided, and ends happily just when that was best. How the advice is said to be taken, and the totals at the end. |
| The story says that every reading tells an heir to do something only when every reading does. | For an heir who finds advice, the story of their reading begins with "Though" just when every reading of the ring goes against their passion. | The rest of the sentence, including the course that it names, and that the page and the copy have it. |
| The bench ticks just those choices that would go well. | The forecast is made from the very words that the heir would be given. | Each tick and cross, on the bench and in the phone's line by the buttons, and the heart, coins and house beside them. |
| A hint is the best work for the heir at the bench. | Its work is accepted, and no other would make more of that heir's choices go well. | That the page lays it out, and what the old master says of it. |
| "Begin again" and "Forget them" ask first. | Neither acts without a yes. This proof rests on Stet's experimental model of a page. | That a yes acts on the family that was asked about. That recovery only repeats one that was done in a tab of an earlier release. |

Some things are checked as the page runs. Work goes through the same refusals when it's given and when it's loaded, and a saved draft that the tools couldn't have made is ignored. Every family, however it was made or loaded, has a motto that fits its band, and six heirs whose sizes go in steps of 6 to 13 mm.

### The second opinions

No proof can say what an English word or tale means, so the tests have their own account, written by hand. Keep it apart from the code: when you change a word, a tale or a rule, change it there too, and never derive one from the other.

| File | What it has | What's compared with it |
|-|-|-|
| phrasebook.tests | All 4,265 clauses, and what each advises | The grammar and the meanings, in every case |
| tales.tests, story.tests | Notes on all 72 outcomes, and on each way to take advice | The prose, in every case |
| plain_reader.tests | A slow reader | Every temperament's reading and decisions, on random rings of all 35 words, up to the largest band. The word that the form points out |
| plain_game.tests | A slow game | Random chronicles, eight of which are also played through the page and read back. The rules of a founded family, on random deals and on every one-byte change to a link |

A known solution for each of the four, and for several founded families, is played through the page too, and the phone layout is tested, as is that Tab keeps the bench's controls in view. Nothing checks the colours, the icons outside the bench's forecast, or that the phrasebook is good English.

## What the brief left open

- A letter takes 1 mm, and so does the star after each word. You may cut more than you need to, or leave new gold bare, but must change at least one word. Only newly added gold can be engraved, so spare gold can't be engraved later. The drawing spreads it evenly between the words.
- A sentence is one that the page's small grammar accepts, from its 35 words.
- Two things can be denied at once, as in "Never leave home and family" and "Fear not love and gold". That's one clause, which advises on each thing as it would on that thing alone, and the first decides if both are about one matter. The verb must be able to take both, and takes the second whenever the rest is still a sentence.
- The grammar still lacks some good English: a "never" that follows two things ("Leave home and family never"), a denied comparison ("Never seek luck before gold"), three things after one verb, and two things before a verdict such as "fades". Nor does it have "Seek love but not gold", "Marry before travel" or "Keep gold not".
- If a reading contradicts itself, the heir obeys what comes first.
- A temperament likes readings that agree with it, above all on its passion. In a tie it takes the one that reaches that matter sooner, and then goes by the alphabet.
- Where an heir's reading goes against their passion, the story says so: "Though she is timid, every reading tells her to leave home. She starts at “leave”." If it agrees or is silent, the story is "Being timid, she starts at…".
- An heir has a draft for each different run of work before them, which is laid out whenever that run is made again. "Hint" and "Clear" replace just the one on the bench. Each heir keeps the 50 that were most recently changed. Taking the ring back counts as a change, looking at a draft doesn't, and one that has been cleared isn't counted.
- Only the work is saved, and heirs read it by today's grammar. So a new form may change what a saved life says and how it goes, but every saved chronicle and draft still opens, with all of its lives and the same words on every ring.
- If the ledger can't be read, the families show as not begun, and a notice says that the saved work couldn't be read and hasn't been erased. You can play on. The notice stays until the next save, which moves the unread text to the key "ledger.unread".
- Founded families and their work are in a second ledger, under the key "founded", so that a tab which is still running an earlier release can't harm them or be harmed. If it can't be read, they aren't listed, and the same notice stays until one is founded or received, which moves the text to "founded.unread".
- Each save is backed up to a file in the browser, from which a crash is recovered. A press in the moment before that waits for it, and is ignored with the notice about another tab if its chronicle has changed. If the browser won't keep the file, the page says so once a visit.
- A tab of an earlier release goes on saving beside this one, and each shows the other's work. The ledger is written as dfaf031 would write it, which is the last release before founded families. So if 8bccdc6 has saved in the same browser, a tab from between those two says that it can't save, until it's reloaded.
- Such a tab still keeps one draft for each heir, but only at the cost of those that it has made since this release last saved. The others come back from a duplicate of the ledger, which is stored inside it. So do saves that it undoes by being busy.
- Its saves needn't outlast a crash. What it does after one is kept beside what's recovered, and counts as the newer. But if it also changed the same lives, draft or names just before the saves that the crash took, there's no telling which came first. The backup then stands, unless the tab has only added lives to it.
- A link also carries the solution that was found as the heirs were dealt, which is how the page knows that there is one. It's never shown. So a new form in the grammar could make an old link unreadable, though a family that's already saved would still open.
- A link that has been altered and still keeps every rule gives a different family. Escape is the same as "Not now".
- Saved work that can be read but is refused gets no notice. It's hidden, and is erased when that family's ring is next given or taken back.
- All tabs show the same family and the same bench. One that has missed a change catches up at its next save, and says so if it had to ignore the press. It has to if the family's names have since been corrected. A hint is dropped in the same way if its heir has had the ring by the time that it's ready.
- An heir who marries leaves the ring to a child, wherever they've settled. Otherwise it goes back to a niece or a nephew.
- No heir is offered a move to the town where they live, however it's capitalized, and with or without its accents. The tale names another place, so an heir in Edinburgh is asked to Durham.
- Names appear as typed, trimmed. A character is what a reader would count as one, so an accent adds nothing to the 30, though it's one of the 500 code points. A surname that ends in s, x, z, ch or sh, in either case, takes "es" in the plural.
- Two families are the same one only if their names, town, motto and heirs are all the same. Any others keep their work apart. So a link whose names differ from yours, because one side has corrected them, adds a second family, unplayed, and leaves yours alone.
- A correction is refused if it would make two of your families the same one, since one chronicle would have to go. The form says so, and either can be forgotten first.
- If another tab corrects or forgets a family while its form is open, the form says so and can't be saved, so it never puts old names back.
- Correcting the town can change the place that a tale offers, since no heir is offered their own town. What they decide stays the same.
- The heir's arrow and the saw's gauge can't be seen in a light high-contrast theme. The text beside them still gives the reading and the millimetres.
- One founded family that can't be read hides them all.
- A link with a full stop after it can't be read.

## The code

It's all in site/src. test/ and slow/ have scripts that drive a real Chromium, for crashes, busy tabs and earlier releases. proofs/ only has searches that `stet prove` saved.

| Files | What they have |
|-|-|
| words, grammar, meaning | The words, which runs of them are sentences, and what those advise |
| ring, draft | Resizing, and work that's still on the bench |
| reading, chronicle | What an heir chooses and does, and the line of heirs |
| families, tales, story | The people, what life offers them, and the prose |
| names, wedding, dealer, charter, link | What a founder enters or corrects, dealing the heirs, the rules that they keep, and sending them |
| master, band | The hint's search, and the geometry of the drawing |
| ledger, stored, keeper, backups, shop | What's saved, the form that it's stored in, keeping it in the browser, and the page's state |
| app, and the rest | The views |

The page uses Stet's look, icons, dialogs, toasts and tooltips. It leaves out extra/undo, because the saved list of work is already the history and outlasts a reload; storage's `:unsent` area and `records`, because earlier releases wouldn't see what's saved there; and extra/data_table, because the guide's short lists of definitions and the list of families have nothing to sort or filter.
