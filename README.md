# The Harvest Cords

This is a game for people who like language puzzles. On each island a keeper records harvests in knots, in one
of 884 invented ways of counting. She may change base between places, subtract from the next round number,
bundle several units into one knot, or save a knot for a dozen. You work out her way from the cords that she
ties for you, and then prove it on an old record.

## Start it and play

Run `stet run --watch`, which needs Node 22.15 or later, and open http://127.0.0.1:8080.

1. **Offer** her up to ten piles of 1 to 150 grains, and she hangs a cord for each on the wall. A bar shows how
   many ways of counting still fit, and Hint suggests a revealing pile.
2. **Guess** in your notebook what each knot means, and your guesses are chalked beside the knots. You can also
   state a theory there, and the wall marks which cords it fits.
3. **Go to the storehouse** for the test. Read the three harvests on an old record, and tie their missing
   total. You get two tries, and then she explains everything.

New island offers three levels, and Share copies a link to the same puzzle. The browser keeps your game.

### An example

Open http://127.0.0.1:8080/?island=gentle-57, which is the island of Namoni, and offer these three piles.

| Pile | Her cord, from the top | What it turns out to mean |
|-|-|-|
| 48 | a ring, four tassels and three bows | 25 + 4 × 5 + 3 × 1 |
| 4 | a tassel and a diamond | 5 − 1 |
| 125 | a barrel | 125 |

The wall now asks "Can you see it?" Press "Go to the storehouse" and "I’m ready". Read the barley as 67, the
millet as 10 and the rice as 52. They add up to 129, which is 125 + 5 − 1, so tie a barrel, a tassel and a
diamond. Press "Show the keeper", and you win with "You used 3 offerings and 1 try."

## The rules that must always hold

Each rule says what's proved for every input, and what's only tested. The proofs cover the rules and not the
page, so it's only tested that the page gives them the right values, changes the game only through them, and
draws what they answer. Saving, links and two tabs at once are only tested too. A proof says nothing of a step
that crashes, but working out an island's cords, its test and a game's stage is proved to finish, unless the
stack or memory runs out.

**Each number from 1 to 150 has exactly one cord, which reads back as that number.** This is proved. So is that
a cord's knots add up to its number, that no cord is bare, and that she has no knot for a twist that she lacks.
It's only tested, for every number in all 884 ways, that she uses each twist just where she should, ties the
knots in the right order, and never needs a fourth bead or over 16 knots, which is as many as the player may tie.

**No two knots look alike.** It's proved that no two share a dye or a strand, and that a cord's knots are spaced
out in order. It's only tested that they're easy to tell apart, and that a screen reader is told the whole cord.

**The test avoids every pile that was offered on this visit, even one that was taken back.** This is proved for
the three harvests and their total, which is their sum, and so is that the four numbers differ. Avoiding those
piles comes before using each of the island's twists, which is only tested, with one set of piles for each way.

**The test uses only features that some ten piles could have shown,** whichever ones the player chose. The
*features* are each kind of knot, the first three beads, an empty place, having a right way up, and having minus
one and the dozen on one cord. It's proved that each island has a *lesson* of at most ten piles that shows all of
its features, and that the test avoids those piles. It's only tested, for all 884 ways, that the lesson is
complete, is what a player gets by taking every hint, and is the list of piles in the ending.

**A test that has been seen never changes.** It's proved that no move changes it. A game that an older page took
to the storehouse keeps its test and its result, which is only tested. That test is proved to avoid just the
lesson's first piles, its *outline*, in place of the whole lesson.

**While a pile is left, the player is urged to the storehouse only if their cords are complete, and is warned if
they aren't.** Cords are *complete* when Hint has nothing left to suggest, which takes three things:

- They show every feature that the island has.
- Only one of the islands' ways of counting fits them. The bar goes by this alone.
- Every theory that fits them with their own knots, and ties 1 to 150 with no "?", ties all 150 as she does,
  whether or not any island counts that way.

It's proved that the button is lit, and the warning left out, just when Hint has nothing to suggest, and that the
first and third things then hold. It's also proved that the wall doesn't ask "Can you see it?" while a feature is
unseen. Finding the ways that fit, the pile that Hint picks and the count of unseen knots are only tested.

**Nothing gives an answer away until the game is over.** It's proved that the test's knots are chalked only with
typed guesses, as the wall's are if there's no theory. It's also proved that what she says of a try depends only
on which answers were right, whether the total is some number's cord, and whether it has the right knots. A
theory's marks and chalk are proved to be the same for any two keepers who tied the same wall. The warnings name
no knot or pile, which has no proof, but their code isn't given the test or the island's knots. Nor is an island
given to the code for a theory's choices and cords. It's only tested that what she says is true, and that nothing
else on the page shows an answer.

**A cord "fits" a theory just when the theory ties it exactly as she did.** It "might fit" if giving unused
meanings to knots that have none would make that one cord fit, and otherwise it "doesn’t fit". This is proved. So
is that a player who has her ways and no wrong meaning is never told that a cord doesn't fit, that every island
has a theory that ties all 150 of her cords, and that the ending finds just the numbers that a theory misses. It's
only tested that each choice does what its words say, and that a player can reach the right theory.

**No knot has two meanings, no meaning has two knots, and the bead has none.** This is proved. So is that giving a
meaning changes only that knot and the one that had it, and that a change of choices loses just the meanings that
they stop using. It's also proved that changing a theory touches nothing else that's saved, and does nothing once
the game is over or for a knot that isn't in the notebook.

**A game is won just when a try has the three harvests and her own cord for the total,** and is lost just when two
tries haven't. This is proved, and so are these:

- The wall has at most ten cords, a repeated pile or answer costs nothing, and no pile is accepted once the test
  has been seen.
- The notebook has just the knots on the wall. In the storehouse, it and the basket have all that she uses.
- During a visit, no move gives back a try, or changes a win or a loss.
- Handing in an answer counts the island as deciphered just when the game is won, and only once.

Reading a number from what's typed, and untying or moving a knot, are only tested.

**A try is only ever spent on the answer that's on the screen.** It's proved that she marks the answer that the tab
had written down, in the game that it showed, and turns it away just when another tab has changed either. It's only
tested that the screen shows what's written down, that the page says why an answer was turned away, and that "Show
the keeper" is disabled, with the reason beside it, while a knot is lifted.

**Once a visit, before the storehouse, the last pile on the wall may be taken back.** This is proved. So is that
nothing else gives back a pile or uses up the chance, that only that cord leaves the wall, that the notes stay, and
that the theory loses just the meanings of knots that no cord has any longer. What the page then shows is only tested.

**A tab that's behind takes back only the pile that it named, changes only its own island's theory, and begins the
test only on its own island, with every cord that it showed.** This is proved. It's only tested that a tab that's
refused then shows the game that's there now.

**Sailing loses nothing of an unfinished game, unless the player agreed to give up that island's game.** A jotting, a
theory or a pile that was taken back is enough to count. This is proved, and so is that the next island has no theory,
and has its own chance to take a pile back. That the page asks first is only tested.

## The other rules

Beyond what the rules above say of them, these are only tested.

- **The wall.** If one way fits but the cords aren't complete, it says that they don't show all of it. From the
  first pile until the storehouse, it counts the unseen knots as the notebook does, so a bead counts.
- **Going to the storehouse.** The button can always be pressed. Its question counts any unseen knots, and then any
  cords that the theory doesn't fit. With ten cords the button is lit, and there's no question. The button, the bar
  and Hint ignore the theory.
- **Taking a pile back.** The button names the pile, and asks no question. The offering comes back, the cord leaves
  her hands if she's holding it, and the pile may be offered again at the usual cost. Everything but the test then
  goes by the cords on the wall, so a knot may be unseen again, though its typed guess returns when it does. The focus
  goes to "Grains in the pile", except after a finger's tap, which would bring up a phone's keyboard.
- **Repeated presses.** "Take back" and "Show the keeper" ignore the second click of a double click, and an Enter
  that's still held neither offers a pile nor spends a try.
- **Stating a theory.** Every island has the same six choices, and "Rub it out" removes the theory. A knot for each
  place uses all four places, and the fourth takes all that's left. A bundle can be given a knot even if it's too
  large for the base. In the storehouse, the theory can still be edited against the wall.
- **A theory's cords.** Pressing a cord on the wall shows the theory's beside it, and the notebook counts those that
  fit. Until the storehouse, "Try a number" ties any of 1 to 150 for free, and isn't saved. A meaning with no knot is
  drawn as "?", and a cord of over 16 knots gives way to its length.
- **Chalk.** On the wall, a knot with a meaning is chalked with its worth, and any other with its guess. If the theory
  has beads, those on her cord give each place, counting from the theory's small end. Minus one is always "−1", and a
  dozen is "12" or "×12". The theory's own cords are chalked with its worths, even beside a "?". The total and the
  basket ignore the theory.
- **The ending.** The marks go, and the chalk tells the truth. The explanation is enough to tie and label every
  number, says where minus one, the dozen and bundles hang, and names no knot or place that isn't used. It counts the
  numbers that the theory ties as she does, where a "?" is a miss, and shows both cords for the first miss, with no
  chalk on the theory's.
- **Islands.** A hundred in a row at one level all count differently, so after island 99999 the numbers start over at
  the one whose way is due. A second visit starts afresh, even after a loss.
- **Saves.** Every older save opens. One with too many piles or tries, or with a pile that's repeated or out of range,
  can't be read.
- **Legibility.** At 340 wide, no chalk, knot, mark or control touches another, and a label that might is squeezed.
  With forced colors, all chalk has the color of the page's other words.

## Limits

- Complete cords needn't show a bundle beside the ones of its place, which How to play shows.
- A tab that's still open on an older page may, when it saves, put a game back on the test that that page would set.
- A tab that hasn't heard of a voyage may still offer piles or write notes on the next island.
- A tab loses its focus when another tab's voyage replaces its game.
- A save that can't be read gives a new game, without a word.
- "New island" may lead to one that's already deciphered.
- Stet's pages are experimental, and this one has only been tried in Chromium.

## The code

    stet test --scripts   # some tests need Chromium, and the one of forced colors needs Python
    stet prove
    stet release          # writes site/dist, to be served at the top of a site

The code is in site/src, and has its own words for some of the page's.

| The page says | The code says |
|-|-|
| the test | `trial` |
| a try | `attempt` |
| the piles on the wall | `asked` |
| a way of counting | `grammar` |
| a knot's meaning, and minus one | `sign`, and `debt` |
| one of the islands' ways that still fits | `suspect` |
| a theory that fits and is still wrong | `rival` |

These files have the rules. session and tying hold the state, presses has the guards against repeated presses, and the
other files are views.

| Files | What they decide |
|-|-|
| grammar, language | How a number becomes signs, and signs become knots |
| catalog, island | Which ways of counting there are, and which one an island has |
| evidence, rivals | Which suspects and rivals some cords leave |
| lesson, advice | The steps to complete cords, and what the player is told of them |
| trial, game | The test, and the course of a game |
| choices, theory, marks | What a player may suppose, and how it fares against her cords |
| draft, journal | An unfinished answer, and all that's saved |
| chalk, runs, verdict, secrets | How cords, mistakes and grammars are put into words |
| fairness, theory_promises | What a test and a theory can be relied on for, for the proofs and tests alone |

Tests are filed by what they test, and helpers.tests has the islands, records and steps that they share. An island is
worked out from its level and number, so a change to the catalog, the hints or a theory's choices may change the puzzle
behind each save and link. Two hashes in older_saves.tests pin one island of each grammar, so that doesn't go unnoticed.

The page uses Stet's look, icons, dialogs and toasts, extra/sortable for the total's knots, and the select from menus
for a knot's meaning. The theory's choices are the browser's own selects, since their options are a few plain words,
with no markup for menus and nothing to search for a combobox. It leaves out tabs, since the cords have to stay in sight
during the test, and tooltips, since the notebook names the knots. It has too few commands to want shortcuts.
