# The Harvest Cords

A puzzle about deciphering numbers. On each island a keeper records harvests in knots, in one of 884
invented ways of counting. She may change base between places, subtract from the next round number,
bundle several units into one knot, or save a knot for a dozen.

1. **Offer** her up to ten piles of 1 to 150 grains, and watch her tie each one. A bar shows how many
   ways of counting still fit, the wall counts the knots that you haven't seen, and Hint suggests a
   revealing pile. Once a visit, you may take your last pile back.
2. **Guess** in your notebook what each knot means. Your guesses show beside the knots. Or state a
   theory there, and the wall marks which cords it fits.
3. **Go to the storehouse,** read the three harvests on an old record, and tie their missing total.
   You get two tries, and then she explains everything.

New island offers three levels, and Share copies a link to the same puzzle. The browser keeps your game.

    stet run --watch    # serves the page, and needs Node 22.15 or later
    stet test --scripts # some of the tests need Chromium, and one needs Python
    stet prove
    stet release        # writes site/dist, to be served at the top of a site

It's written in Stet, whose pages are experimental. It has only been tried in Chromium.

## Limits

- A tab that hasn't heard of a voyage may still offer piles or write notes on the next island.
- A save that can't be read gives a new game, without a word.
- "New island" may lead to one that's already deciphered.
- Complete cords needn't show a bundle beside the ones of its place. Every theory hangs it toward the large
  end, as she does, so "Try a number" shows that, but on 96 of the 884 ways the hints' cords don't.
- An older version of the page doesn't know that a test avoids the whole lesson. If one is still open in another
  tab, and saves a game that's in the storehouse, that game goes back to the test that the older page would set.

## Taking back a pile

"Take back 30", under "Offer the pile", names the last pile that she accepted. It's there while the wall
has a cord, until it's been used or the storehouse has been entered, and it asks no question. The second
click of a double click is ignored, since the button may have moved under it, or have been renamed.

- **What it does.** The cord leaves the wall and her hands, and the offering comes back. If she's holding
  another cord, she keeps that one. The pile may be offered again, at the usual cost.
- **What's left.** The bar, Hint, the warnings, the lit button, the theory's marks and the closing count
  of offerings go by the cords on the wall. A knot that was only on that cord is "not yet seen" again, and
  loses its meaning in the theory. Its typed guess comes back when the knot does.
- **The final test still avoids that pile,** since the player asked for it and may have seen its cord.
- **Once a visit.** That it's been used is saved, and counts as unfinished work. Each visit to an island
  has its own, and an older save hasn't used it.
- **Other tabs.** If another tab has used it, sailed on or entered the storehouse, or the pile named is no
  longer the last, pressing only shows the game that's there now.
- **The focus** goes to "Grains in the pile" when the button goes, and an Enter that's still held offers
  nothing. A finger's tap doesn't move it there, since that would bring up a phone's keyboard. If another
  tab's voyage replaces the whole game, the focus is lost, as it is from any control.

## Your theory

"Start a theory", in the notebook, opens the same choices on every island: two bases, which end is up,
how places are shown, subtraction and dozens. Each knot in the notebook but the bead may have one of the
meanings that those choices use. "Rub it out" removes the theory, and without one nothing below applies.

- **Meanings.** No two knots share one, so giving a knot another's takes it from that one. A meaning that
  the choices stop using is lost, and typed guesses stay. A knot for each place uses all four places,
  whatever the bases, and bundles are used even if they're too large for the base.
- **Its cords.** It ties as a keeper with those ways would, even if no island counts so, and a fourth place
  with its own knot takes all that's left. A meaning with no knot is drawn as "?". A cord of over 16 knots
  gives way to its length. "Try a number" ties any of 1 to 150 for free, and that number isn't saved.
- **Marks.** A cord on the wall *fits* if the theory ties its pile exactly so. It *might fit* if giving
  unused meanings to knots that have none would make that one cord fit, and otherwise it *doesn't fit*.
  The notebook counts those that fit, and pressing a cord shows the theory's beside it.
- **Chalk.** On the wall, a knot with a meaning is chalked with its worth, and any other with its typed
  guess. If the theory has beads, those on her cord give the place of a one or a bundle, counting from the
  theory's small end. Minus one is "−1" wherever it hangs, and a dozen is "12" or "×12". The theory's own
  cords are chalked with its worths, even beside a "?".
- **The storehouse.** The question before it ends by counting any cords that don't fit. The button, the
  bar and Hint ignore the theory. Inside, it can still be edited against the wall, but "Try a number" is
  gone, and the old record, the total and the basket show only typed guesses.
- **The end.** The marks go, the chalk tells the truth, and the theory can't be changed. The explanation
  counts the numbers that it ties as she does, where a "?" is a miss, and shows both cords for the first
  miss. The theory's has no chalk, since that might be false.
- **Saving.** It's saved with the notes, counts as unfinished work, and stays behind with its island. A
  tab that hasn't heard of a voyage can't change the next island's theory. Older saves open without one.

## The rules, and how they're kept

These limits go for every rule below:

- **The proofs are about the rules, and not the page.** That the page gives the rules the right values,
  changes the game only through them, and draws what they answer, is only tested. So are saving, older saves,
  links, and two tabs at once.
- **A proof says nothing of a step that crashes.** Working out an island's cords, its test and the stage of a
  game is proved to finish without crashing, unless the stack or memory runs out. Elsewhere, indexes and sums
  are checked as the page runs.
- **A save is checked as it's loaded.** One with too many piles or tries, or with a pile that's repeated or out
  of range, counts as one that can't be read.

### The cords

**Each number from 1 to 150 has exactly one cord, which reads back as that number.**

- *Proved,* for every way of counting and every choice of knots: that rule, and that a cord's knots add up to
  its number. No two numbers share a cord, no cord is bare, and she has no knot for a twist that she lacks.
- *Only tested,* for every number in all 884 ways: she subtracts, bundles and counts dozens just where she
  should, and ties the knots in the right order. No cord has a fourth bead, or over 16 knots, which is as
  many as the player may tie.

**No two knots look alike.**

- *Proved:* no two have the very same dye or strand, and a cord's knots are spaced out in order.
- *Only tested:* the dyes are far apart, the shapes differ in Chromium, and a screen reader is told the
  whole cord.

### The final test

**It avoids the numbers that were asked on this visit, even one that was taken back.**

- *Proved:* that rule, for the three harvests and their total. The total is their sum, the four numbers
  differ, and no move changes them once they've been seen.
- *Only tested:* a game that an older page saved in the storehouse, or finished, keeps its test and its result.
- *Only tested,* with one set of piles for each way of counting: the test has each of its island's twists.
  With other piles it may not, since avoiding them comes first.

The next two rules go by these *features* of a cord: each kind of knot, its first three beads, an empty place,
having a right way up, and having both minus one and the dozen, which shows which of them hangs lower.

**It uses only features that the player could have uncovered.** It may use anything that some ten piles could
have shown, whichever ones the player chose, since choosing well is the puzzle.

- *Proved:* each island has a *lesson* of at most ten piles, whose cords show every feature that the island
  has. None of those piles is in the test, unless an older page set it. Such a test avoids only the lesson's
  first piles, its *outline*.
- *Only tested,* for all 884 ways of counting: the lesson's cords are complete, and are what a player gets by
  taking every hint from a bare wall. They're the piles that the ending says "give it all away".

**While a pile is left, the page urges the player to the storehouse only if their cords settle how she ties
every number, and warns them before they go if they don't.** The cords are *complete* when Hint has nothing
left to suggest, which takes three things:

1. Only one of the islands' ways of counting fits. The bar and its count go by this alone.
2. They show every feature that the island has.
3. Every theory that fits them all, and ties 1 to 150 with no "?", ties all 150 as she does. That's any theory
   that the notebook can state with the knots on the wall, whether or not an island counts so.

Until the player enters the storehouse:

- The wall asks "Can you see it?" only when the cords are complete. If one way fits and they aren't, it
  says that they don't show all of it. From the first pile on, it also counts any unseen knots, as the
  notebook does, so a bead counts.
- "Go to the storehouse" can always be pressed. It's lit just when the cords are complete, or the wall
  has ten.
- Unless they're complete, the question before the storehouse warns that the test may use something that
  they don't show, and counts any unseen knots. With ten cords there's no question.
- If another tab has sailed on, started afresh or taken a pile back, so that a cord that was shown is
  gone, going does nothing but show the game that's there now.

Of that rule:

- *Proved,* while a pile is left: if the island has a feature that the player's cords lack, the button is
  unlit, the wall doesn't ask, and the question warns. The button is lit, and the warning left out, just when
  Hint has nothing to suggest.
- *Proved,* while a pile is left: if the button is lit, no theory that fits the cords, with their knots and no
  "?", ties any number wrongly. The search for such a theory finds one just when there is one.
- *Proved:* the test begins only on the island that was shown, and with every cord that was shown.
- *Only tested:* finding the islands' ways that still fit, which pile Hint suggests, the number of unseen knots, the
  other wording, and the light after ten piles.

**The warnings give no answer away.** They name no knot and no pile, and depend only on the island's way of
counting and the player's piles. This has no proof of its own, but the code that writes them is given neither
the test nor the island's knots.

**The test doesn't give its answers away.**

- *Proved,* until the game is over: the chalk beside each knot of the test is just the player's typed guess,
  whatever their theory is. Without a theory, the same goes for the wall.
- *Proved:* the keeper never says what a cord is worth. What she says of a try depends only on which answers
  were right, whether the total is some number's cord, and whether it has the right knots.
- *Only tested,* on an island or two: what she says is true, and nothing else on the page shows an answer.
  "Try a number" is gone from the storehouse, and the total and the basket ignore the theory.

### A theory

**Until the game is over, what's said of a theory follows from it and from what the player has been shown.**

- *Proved:* two keepers who have tied the same cords for the wall get the same marks and the same chalk. The
  notebook has just the knots on the wall, or in the storehouse, all that she uses.
- The choices, the theory's own cords and the sentences about the marks have no proof of their own, but the
  code that works them out is given no island.

**A cord "fits" just when the theory ties it exactly as she did, and every island has a theory that ties all
150 of her cords.** Both are proved, and so are these:

- A cord "doesn't fit" just when no way of giving unused meanings to knots that have none would make it fit.
  A player who has her ways, and no wrong meaning, is never told that.
- No knot has two meanings, no meaning has two knots, and the bead has none. A change of choices loses
  just the meanings that they stop using, and giving a meaning changes only that knot and the one that had it.
- A new island has no theory. Changing a theory touches nothing else that's saved. It does nothing once the
  game is over, from a tab that shows another island, or for a knot that isn't in the notebook.
- At the end, the numbers that a theory is said to miss are just those that it doesn't tie as she does, in order.

*Only tested:* that each choice does what its words say, even where no island counts so, and that a player can
reach the right theory with the knots in the notebook, for all 884 ways. The worths in the chalk, the counts
in the sentences and the limit of 16 knots are only tested too.

### A game

**A game is won just when a try has the three harvests and the keeper's own cord for the total,** and is
lost just when two tries haven't. This is proved, and so are these:

- A game has at most ten cords on the wall, and two tries. A repeated pile or answer costs nothing, and no
  pile is accepted once the test has been seen.
- The basket has every knot that a total could need.
- During a visit, no move gives back a try, or changes a win or a loss. Only "Take back" gives back a pile.
- Sailing loses nothing of an unfinished game, not even a jotting, unless the player agreed to give
  up that island's game.
- Handing in an answer counts the island as deciphered just when the game is won, and only once.

*Only tested:* reading a number from what's typed, untying or moving a knot, and that the page asks before
sailing.

**A try is only ever spent on the answer that's on the screen.** While a knot of the total is lifted, "Show
the keeper" is disabled, and the words beside it say why. If another tab has changed the game or the answer,
pressing it marks nothing, shows the game that's there now, and says so. The second click of a double click
is ignored, and so is a held Enter.

- *Proved:* the answer that's marked is the one that the tab had written down, in the game that it showed.
  It's turned away for that reason just when the saved game or answer is another.
- *Only tested,* with drawn clicks, keys and drags in Chromium: the screen shows what's written down whenever
  she can be shown it. The double click and the held Enter are only tested too.

**At most one pile is taken back in a visit, and none once the storehouse has been entered.** This is
proved, and so are these:

- A pile is taken back just when it's the last on the wall of the island that was shown, the storehouse
  hasn't been entered, and none has been taken back on this visit. Otherwise nothing changes.
- Only that cord leaves the wall, and the notes stay. The theory keeps its choices, and loses just the
  meanings of knots that no cord left on the wall has.
- Nothing else uses up the chance, and sailing to another island renews it.

*Only tested:* when the button shows, that it asks for the pile that it names, her hands and her words, what
the page then says of the wall, the focus, and that the button touches nothing at 340 wide.

**A second visit to an island starts afresh,** even after a loss, and a win on it counts as deciphered,
once. That it starts afresh is only tested.

### Rules that are only tested

- The closing explanation is enough to tie and label every number, in order, and names no knot or place that
  isn't used. That's tried for every number in all 884 ways, by a pupil who takes the order of the knots from
  its words alone. It says where minus one, the dozen and bundles hang.
- With forced colors, light or dark, all chalk has the color of the page's other words. A page test can't
  force colors, so site/test/forced_colors.py does.
- The next island counts in a different way, and a hundred in a row at one level don't repeat. To keep
  that true after island 99999, the numbers start over at the one whose way of counting is due, and not at 1.
- The keeper's other remarks, and the marks that are shown at the end.
- At 340 wide, no chalk touches a knot, a handle or other chalk, and the marks and the theory's fields
  stay apart. A label that might reach the next cord is squeezed, by an estimate of its width.

## The code

It's in site/src, where a way of counting is called a *grammar*. These files have the rules, with no vars or views:

| Files | What they decide |
|-|-|
| grammar, language | How a number becomes signs, and signs become knots |
| catalog, island | Which ways of counting there are, and which one an island has |
| evidence, lesson | What some cords reveal, and which piles reveal everything |
| rivals | Which theories fit some cords, and are still wrong |
| advice | What the player is told about whether their cords are enough |
| trial, game | The final test, and the course of a game |
| fairness | What makes a test fair, for the proofs alone |
| choices, theory | What a player may suppose, and the cords that it gives |
| marks | How a theory fares against her cords |
| theory_promises | What a theory can be relied on for, for the proofs and tests alone |
| draft, journal | An unfinished answer, and all that's saved |
| chalk | What's written beside the knots |
| runs, verdict, secrets | How cords, mistakes and grammars are put into words |

session and tying hold the state, and the other files are views. An island is worked out from its level
and number, so a change to the catalog changes the puzzle behind each saved game and link. A test avoids its
lesson, so a change to the hints or to a theory's choices may do the same. Tests pin one island of each grammar,
so that doesn't happen unnoticed.

The page uses Stet's look, icons, dialogs and toasts, extra/sortable for the total's knots, and the select
from menus for a knot's meaning. The theory's six choices are the browser's own selects, since their
options are a few plain words, with no markup for menus and nothing to search for a combobox. It leaves
out tabs, since the cords have to stay in sight during the test, and tooltips, since the knots are named
in the notebook, where a finger needn't hover. It has too few commands to want shortcuts.
