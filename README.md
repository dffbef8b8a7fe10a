# The Harvest Cords

A puzzle about deciphering numbers. On each island a keeper records harvests in knots, in one of 884
invented ways of counting. She may change base between places, subtract from the next round number,
bundle several units into one knot, or save a knot for a dozen.

1. **Offer** her up to ten piles of 1 to 150 grains, and watch her tie each one. A bar shows how many
   ways of counting still fit, the wall counts the knots that you haven't seen, and Hint suggests a
   revealing pile. Once a visit, you may take your last pile back.
2. **Guess** in your notebook what each knot means. Your guesses show beside the knots. Or state a
   theory there, and the wall marks which cords it fits.
3. **Go to the storehouse,** read the three harvests on an old record, and tie their missing total.
   You get two tries, and then she explains everything.

New island offers three levels, and Share copies a link to the same puzzle. The browser keeps your game.

    stet run --watch    # serves the page, and needs Node 22.15 or later
    stet test           # some of the tests need Chromium
    stet prove
    stet release        # writes site/dist, to be served at the top of a site

It's written in Stet, whose pages are experimental. It has only been tried in Chromium.

## Taking back a pile

"Take back 30", under "Offer the pile", names the last pile that she accepted. It's there while the wall
has a cord, until it's been used or the storehouse has been entered, and it asks no question. The second
click of a double click is ignored, since the button may have moved under it, or have been renamed.

- **What it does.** The cord leaves the wall and her hands, and the offering comes back. If she's holding
  another cord, she keeps that one. The pile may be offered again, at the usual cost.
- **What's left.** The bar, Hint, the warnings, the lit button, the theory's marks and the closing count
  of offerings go by the cords on the wall. A knot that was only on that cord is "not yet seen" again, and
  loses its meaning in the theory. Its typed guess comes back when the knot does.
- **The final test still avoids that pile,** since the player asked for it and may have seen its cord.
- **Once a visit.** That it's been used is saved, and counts as unfinished work. Each visit to an island
  has its own, and an older save hasn't used it.
- **Other tabs.** If another tab has used it, sailed on or entered the storehouse, or the pile named is no
  longer the last, pressing only shows the game that's there now.
- **The focus** goes to "Grains in the pile" when the button goes, and an Enter that's still held offers
  nothing. A finger's tap doesn't move it there, since that would bring up a phone's keyboard. If another
  tab's voyage replaces the whole game, the focus is lost, as it is from any control.

## Your theory

"Start a theory", in the notebook, opens the same choices on every island: two bases, which end is up,
how places are shown, subtraction and dozens. Each knot in the notebook but the bead may have one of the
meanings that those choices use. "Rub it out" removes the theory, and without one nothing below applies.

- **Meanings.** No two knots share one, so giving a knot another's takes it from that one. A meaning that
  the choices stop using is lost, and typed guesses stay. A knot for each place uses all four places,
  whatever the bases, and bundles are used even if they're too large for the base.
- **Its cords.** It ties as a keeper with those ways would, even if no island counts so, and a fourth place
  with its own knot takes all that's left. A meaning with no knot is drawn as "?". A cord of over 16 knots
  gives way to its length. "Try a number" ties any of 1 to 150 for free, and that number isn't saved.
- **Marks.** A cord on the wall *fits* if the theory ties its pile exactly so. It *might fit* if giving
  unused meanings to knots that have none would make that one cord fit, and otherwise it *doesn't fit*.
  The notebook counts those that fit, and pressing a cord shows the theory's beside it.
- **Chalk.** On the wall, a knot with a meaning is chalked with its worth, and any other with its typed
  guess. If the theory has beads, those on her cord give the place of a one or a bundle, counting from the
  theory's small end. Minus one is "−1" wherever it hangs, and a dozen is "12" or "×12". The theory's own
  cords are chalked with its worths, even beside a "?".
- **The storehouse.** The question before it ends by counting any cords that don't fit. The button, the
  bar and Hint ignore the theory. Inside, it can still be edited against the wall, but "Try a number" is
  gone, and the old record, the total and the basket show only typed guesses.
- **The end.** The marks go, the chalk tells the truth, and the theory can't be changed. The explanation
  counts the numbers that it ties as she does, where a "?" is a miss, and shows both cords for the first
  miss. The theory's has no chalk, since that might be false.
- **Saving.** It's saved with the notes, counts as unfinished work, and stays behind with its island. A
  tab that hasn't heard of a voyage can't change the next island's theory. Older saves open without one.

## The rules, and how they're kept

The proofs are about the rules' functions. That the page calls them with the right values, and draws
what they return, is only tested. They cover calls that return. Working out an island's cords, its test
and the stage of a game is also proved to end without a panic, unless the stack or memory runs out.
Elsewhere, indexes and sums are checked at run time. So is a save as it's loaded, and one with too many
piles or tries, or a pile that's repeated or out of range, gives a new game.

**Each number from 1 to 150 has exactly one cord, which reads back as that number.** This is proved for
every grammar and every assignment of knots. So is that its signs add up to the number, by a separate
definition of what each is worth, that no two numbers share a cord, that no cord is bare, and that a
grammar uses no sign for a twist that it lacks. That it subtracts, bundles and counts dozens just where
it should is only tested, for every number in all 884 grammars, against a second way of spelling.

**No two knots look alike.** It's proved that no two share a dye, or a strand as it's written, and that a
cord's knots are spaced out in order. That the dyes are far apart, that the shapes differ in Chromium,
and that a screen reader's description has the whole cord, are only tested.

**The final test avoids the numbers that were asked, even one that was taken back.** This is proved of its
three harvests and of their total. So is that the total is their sum, that the four differ, and that they
stay the same once seen.
Avoiding the player's piles comes first, so the test needn't use every one of its island's twists.

**The final test uses only features that the player could have uncovered.** It may use anything that some
ten piles could have shown, whichever ones the player chose, since choosing well is the puzzle.
It's proved that each island has a *lesson* of at most ten piles, none of them in the test. Their cords
have every kind of knot that the test's do, and as many beads, up to three. If the test has an empty
place, or a cord with a right way up, so does the lesson. That no cord has a fourth bead, and that each
lesson rules out the other 883 grammars, as by showing how far subtraction reaches, are only tested,
for all 884.

**While a pile is left, the page urges the player to the storehouse only if their cords show everything
that the test could use, and warns them before they go if they don't.** The cords are *complete* when
Hint has nothing left to suggest: only one way of counting fits, and they show every knot and every other
feature that the island has. Until the player enters the storehouse:

- The wall asks "Can you see it?" only when the cords are complete. If one way fits and they aren't, it
  says that they don't show all of it. From the first pile on, it also counts any unseen knots, as the
  notebook does, so a bead counts.
- "Go to the storehouse" can always be pressed. It's lit just when the cords are complete, or the wall
  has ten.
- Unless they're complete, the question before the storehouse warns that the test may use something that
  they don't show, and counts any unseen knots. With ten cords there's no question.
- If another tab has sailed on, started afresh or taken a pile back, so that a cord that was shown is
  gone, going does nothing but show the game that's there now.

It's proved that with a pile left, if any number's cord has a kind of knot, a bead up to the third, an
empty place or a right way up that the player's cords lack, then the button is unlit, the wall doesn't
ask, and the question warns. So is that with a pile left the button is lit, and the warning left out, just
when Hint has nothing to suggest, and that the test begins only on the island and with the cords that
were shown. Finding the ways that still fit, the number of unseen knots, the other wording, and the light
after ten piles are only tested.

**The warnings give no answer away.** They're worked out from the island's way of counting and the
player's piles alone, by a function that's given neither the test nor the island's knots. They're written
from three counts and whether the cords are complete, so they name no knot and no pile. That follows from
the types, and has no claim of its own.

**The final test doesn't give its answers away.** It's proved that until the game is over, the chalk
beside each knot of the test is just the player's typed guess for that knot, whatever their theory is.
Without a theory, the same goes for the wall. It's also proved that what the keeper says of a try
depends only on which answers were right, whether the total is some number's cord, and whether it
has the right knots. So she never says what a cord is worth. That her words match those marks, and that
nothing else on the page shows an answer, are only tested, on an island or two.

**Until the game is over, what's said of a theory follows from it and from what the player has been shown.**
It's proved that two keepers who have tied the same cords for the wall get the same marks and the same
chalk, and that the notebook's knots are just those on the wall, or in the storehouse, all that she uses.
The choices, the theory's own cords and the sentences about the marks are worked out by functions that are
given no island, which follows from the types. That "Try a number" is gone from the storehouse, and that
the total and the basket ignore the theory, are only tested.

**A cord "fits" just when the theory ties it exactly as she did.** This is proved. So is that it "doesn't
fit" just when no way of giving unused meanings to knots that have none would make it fit, and that a
player who has her ways, and no wrong meaning, is never told so. The proofs take a theory's cord from the
function that spells hers. That it spells rightly for choices that no island has is tested on generated
ones, against the second way of spelling. These are proved too:

- **Every island has a theory that ties all 150 of her cords.** That a player can reach it with the knots
  in the notebook is tested, for all 884 grammars.
- No knot has two meanings, no meaning has two knots, and the bead has none. A change of choices loses
  just the meanings that they stop using, and giving a meaning changes only that knot and the one that had it.
- A new island has no theory. Changing one touches nothing else in the journal, and does nothing once the
  game is over, from a tab that shows another island, or for a knot that isn't in the notebook.
- The numbers that a theory is said to miss at the end are just those that it doesn't tie as she does,
  in order.

That each choice does what its words say, the worths in the chalk, the counts in the sentences, the limit
of 16 knots, and older saves are only tested.

**A game is won just when a try has the three harvests and the keeper's own cord for the total,** and is
lost just when two tries haven't. This is proved, and so are these:

- A game has at most ten cords on the wall, and two tries. A repeated pile or answer costs nothing, and no
  pile is accepted once the test has been seen.
- The answer that's marked is the one that the player put together, and the basket has every knot that a
  total could need. Reading a number from what's typed, and untying or moving a knot, are only tested.
- No method of a game takes back a try, changes a win or a loss, or takes back a pile except as below. Nor
  does a method of the journal, unless it leaves the island. That the page changes the journal only by
  those methods isn't proved.
- Sailing loses nothing of an unfinished game, not even a jotting, unless the player agreed to give
  up that island's game. That the page asks them first is only tested.
- Handing in an answer counts the island as deciphered just when the game is won, and only once.

**At most one pile is taken back in a visit, and none once the storehouse has been entered.** This is
proved, and so are these:

- A pile is taken back just when it's the last on the wall of the island that was shown, the storehouse
  hasn't been entered, and none has been taken back on this visit. Otherwise nothing changes.
- Only that cord leaves the wall, and the notes stay. The theory keeps its choices, and loses just the
  meanings of knots that no cord left on the wall has.
- Nothing else uses up the chance, and sailing to another island renews it.

When the button shows, that it asks for the pile that it names, her hands and her words, what the page
then says of the wall, the focus, older saves, and that it touches nothing at 340 wide are only tested.

**A second visit to an island starts afresh,** even after a loss, and a win on it counts as deciphered,
once. That it starts afresh is only tested.

These are only tested:

- The closing explanation is enough to tie and label every number, and names no knot or place that isn't
  used. No cord has more than 16 knots, which is as many as the player may tie. These are tried for every
  number in every grammar.
- The next island counts in a different way, and a hundred in a row at one level don't repeat. To keep
  that true after island 99999, the numbers start over at the one whose grammar is due, and not at 1.
- The test usually has each of its island's twists. That's tried for each grammar with one set of piles.
- Hints, the count of ways that still fit, the keeper's other remarks, the marks that are shown at the
  end, links, saving, and two tabs at once.
- At 340 wide, no chalk touches a knot, a handle or other chalk, and the marks and the theory's fields
  stay apart. A label that might reach the next cord is squeezed, by an estimate of its width.

## The code

It's in site/src. These files have the rules, with no vars or views:

| Files | What they decide |
|-|-|
| grammar, language | How a number becomes signs, and signs become knots |
| catalog, island | Which ways of counting there are, and which one an island has |
| evidence, lesson | What some cords reveal, and which piles reveal everything |
| advice | What the player is told about whether their cords are enough |
| trial, game | The final test, and the course of a game |
| fairness | What makes a test fair, for the proofs alone |
| choices, theory | What a player may suppose, and the cords that it gives |
| marks | How a theory fares against her cords |
| theory_promises | What a theory can be relied on for, for the proofs and tests alone |
| draft, journal | An unfinished answer, and all that's saved |
| chalk | What's written beside the knots |
| runs, verdict, secrets | How cords, mistakes and grammars are put into words |

session and tying hold the state, and the other files are views. An island is worked out from its level
and number, so a change to the catalog changes the puzzle behind each saved game and link. A test pins
one island of each grammar, so that doesn't happen unnoticed.

The page uses Stet's look, icons, dialogs and toasts, extra/sortable for the total's knots, and the select
from menus for a knot's meaning. The theory's six choices are the browser's own selects, since their
options are a few plain words, with no markup for menus and nothing to search for a combobox. It leaves
out tabs, since the cords have to stay in sight during the test, and tooltips, since the knots are named
in the notebook, where a finger needn't hover. It has too few commands to want shortcuts.
