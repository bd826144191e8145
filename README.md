# The Words Inside the Ring

A word puzzle that writes a family chronicle. You are the goldsmith, and one wedding ring comes back to you for six heirs in turn, from 1818 to 1997.

- For a smaller finger, choose a stretch of words on the ring to saw out. For a larger one, choose a joint and punch words into the added gold.
- The circle has no beginning, so each heir starts reading wherever it suits their temperament. The bench shows every reading, the one they'd take, and what they'd then do about love, money and home.
- Give them the ring, read their life, and pass it on. What you leave on the band is what the next heir inherits.

There are four families, and in each all 18 choices can turn out well. You can ask for a hint, take the ring back, and copy a finished chronicle. Your work is saved in the browser.

It's written in Stet, whose pages are experimental, and it has only been tried in Chromium.

    stet run --watch    # serves it at http://127.0.0.1:8080
    stet prove
    stet test

## The rules it keeps

The proofs are about calls that return. None of them covers what the page draws.

| Rule | Proved | Only tested |
|-|-|-|
| The inscription always fits the band. | No ring's words are longer than its band, new words fit in the added gold, and each heir's ring is their size. A larger band (by 3 mm or more) or a smaller one can always be made. | A word's width, and that its letters are drawn on its own piece of gold. |
| Surviving words keep their circular order. | A cut removes one unbroken stretch and an engraving adds words at one joint. The rest follow on as they did, and each heir is handed the ring that the last one wore. | That the words you touch are the ones that go. |
| An heir chooses only among readings that form a sentence, or finds no advice. | The chosen reading is a sentence that goes once round the ring, and there's none only if no starting place gives one. No reading scores higher for that temperament, and one that grants their passion is never passed over for one that doesn't. | That the grammar's 15 forms are good English, how ties are settled, and that the choice doesn't depend on where the stored list starts. |
| Every decision credited to the ring follows from that heir's reading. | A credited decision is what a clause of that reading advises, and that clause has a word about the matter. An heir follows their nature only where the reading is silent. | Which way each form of clause points, and the prose that tells it. |

A known solution for each family is played through the page in the tests. The hint, saving, two tabs at once and the phone layout are tested too.

## What the brief left open

- A letter takes 1 mm, and so does the star after each word. You may cut more than you need to, or leave new gold bare, but must change at least one word. Bare gold can't be engraved later. The drawing spreads it evenly between the words.
- A sentence is one that the page's small grammar accepts, from its 35 words. Some good English isn't in it, such as "Never fear love and gold."
- If a reading contradicts itself, the heir obeys what comes first.
- A temperament likes readings that agree with it, above all on its passion. In a tie it takes the one that reaches that matter sooner, and then goes by the alphabet.
- An heir who marries leaves the ring to a child, wherever they've settled. Otherwise it goes back to a niece or a nephew.

## The code

It's all in site/src.

| Files | What they have |
|-|-|
| words, grammar, meaning | The words, which runs of them are sentences, and what those advise |
| ring, draft | Resizing, and work that's still on the bench |
| reading, chronicle | What an heir chooses and does, and the line of heirs |
| families, tales, story | The people, what life offers them, and the prose |
| master, band | The hint's search, and the geometry of the drawing |
| shop | The page's state |
| app, and the rest | The views |

The page uses Stet's look, icons, dialogs, toasts and tooltips. It leaves out extra/undo, because the saved list of work is already the history and outlasts a reload, and extra/data_table, because the guide's short lists of definitions have nothing to sort or filter.
