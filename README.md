# The Harvest Cords

A puzzle about deciphering numbers. On each island a keeper records harvests in knots, in one of 884
invented ways of counting. She may change base between places, subtract from the next round number,
bundle several units into one knot, or save a knot for a dozen.

1. **Offer** her up to ten piles of 1 to 150 grains, and watch her tie each one. A bar shows how many
   ways of counting still fit, and Hint suggests a revealing pile.
2. **Guess** in your notebook what each knot means. Your guesses show beside the knots.
3. **Go to the storehouse,** read the three harvests on an old record, and tie their missing total.
   You get two tries, and then she explains everything.

New island offers three levels, and Share copies a link to the same puzzle. The browser keeps your game.

    stet run --watch    # serves the page, and needs Node 22.15 or later
    stet test           # some of the tests need Chromium
    stet prove
    stet release        # writes site/dist, to be served at the top of a site

It's written in Stet, whose pages are experimental. It has only been tried in Chromium.

## Open questions for the owner

1. **Should the test use only what the player's own piles showed?** Today it may use anything that some
   ten piles could have shown. On gentle-57, one pile of 48 leaves one way of counting, so the wall says
   so and lights up "Go to the storehouse". The total then needs two knots that no cord has shown, and
   the player has to guess which is which. The test could keep to the knots that were seen, or the
   button could stay unlit until Hint has nothing left to suggest.
2. **Should a second visit to an island count?** Someone who loses, sails away and comes back by a link
   starts afresh. With the same piles they get the same test, whose answers they've seen, and the
   island counts as deciphered. The journal could remember lost islands, and not count them.
3. **Should the test always use each of its island's twists?** A player who offers the ten dozens from
   24 to 132 leaves few for the test, and on some islands, such as gentle-120, it then lacks a twist.

## The rules, and how they're kept

The proofs are about the rules' functions. That the page calls them with the right values, and draws
what they return, is only tested. They cover calls that return. Working out an island's cords, its test
and the stage of a game is also proved to end without a panic, unless the stack or memory runs out.
Elsewhere, indexes and sums are checked at run time. So is a save as it's loaded, and one with too many
piles or tries, or a pile that's repeated or out of range, gives a new game.

**Each number from 1 to 150 has exactly one cord, which reads back as that number.** This is proved for
every grammar and every assignment of knots. So is that its signs add up to the number, by a separate
definition of what each is worth, that no two numbers share a cord, that no cord is bare, and that a
grammar uses no sign for a twist that it lacks. That it subtracts, bundles and counts dozens just where
it should is only tested, for every number in all 884 grammars, against a second way of spelling.

**No two knots look alike.** It's proved that no two share a dye, or a strand as it's written, and that a
cord's knots are spaced out in order. That the dyes are far apart, that the shapes differ in Chromium,
and that a screen reader's description has the whole cord, are only tested.

**The final test avoids the numbers that were asked.** This is proved of its three harvests and of their
total. So is that the total is their sum, that the four differ, and that they stay the same once seen.

**The final test uses only features that the player could have uncovered.** The brief doesn't say what
"the quantities allowed" are, and here they're any ten piles in range, whichever ones the player chose.
It's proved that each island has a *lesson* of at most ten piles, none of them in the test. Their cords
have every kind of knot that the test's do, and as many beads, up to three. If the test has an empty
place, or a cord with a right way up, so does the lesson. That no cord has a fourth bead, and that each
lesson rules out the other 883 grammars, as by showing how far subtraction reaches, are only tested,
for all 884.

**The final test doesn't give its answers away.** It's proved that until the game is over, the chalk
beside each knot is just the player's guess for that knot. It's also proved that what the keeper says of
a try depends only on which answers were right, whether the total is some number's cord, and whether it
has the right knots. So she never says what a cord is worth. That her words match those marks, and that
nothing else on the page shows an answer, are only tested, on an island or two.

**A game is won just when a try has the three harvests and the keeper's own cord for the total,** and is
lost just when two tries haven't. This is proved, and so are these:

- A game has at most ten offerings and two tries. A repeated pile or answer costs nothing, and no pile is
  accepted once the test has been seen.
- The answer that's marked is the one that the player put together, and the basket has every knot that a
  total could need. Reading a number from what's typed, and untying or moving a knot, are only tested.
- No method of a game takes back a pile or a try, or changes a win or a loss. Nor does a method of the
  journal, unless it leaves the island. That the page changes the journal only by those methods isn't
  proved. Someone who leaves and comes back by a link starts afresh.
- Sailing loses nothing of an unfinished game, not even a jotting, unless the player agreed to give
  up that island's game. That the page asks them first is only tested.
- Handing in an answer counts the island as deciphered just when the game is won, and only once.

These are only tested:

- The closing explanation is enough to tie and label every number, and names no knot or place that isn't
  used. No cord has more than 16 knots, which is as many as the player may tie. These are tried for every
  number in every grammar.
- The next island counts in a different way, and a hundred in a row at one level don't repeat. To keep
  that true after island 99999, the numbers start over at the one whose grammar is due, and not at 1.
- The test uses each of its island's twists. That's tried once for each grammar, and isn't guaranteed.
- Hints, the count of ways that still fit, the keeper's other remarks, the marks that are shown at the
  end, links, saving, and two tabs at once.

## The code

It's in site/src. These files have the rules, with no vars or views:

| Files | What they decide |
|-|-|
| grammar, language | How a number becomes signs, and signs become knots |
| catalog, island | Which ways of counting there are, and which one an island has |
| evidence, lesson | What some cords reveal, and which piles reveal everything |
| trial, game | The final test, and the course of a game |
| fairness | What makes a test fair, for the proofs alone |
| draft, journal | An unfinished answer, and all that's saved |
| chalk | What's written beside the knots |
| runs, verdict, secrets | How cords, mistakes and grammars are put into words |

session and tying hold the state, and the other files are views. An island is worked out from its level
and number, so a change to the catalog changes the puzzle behind each saved game and link. A test pins
one island of each grammar, so that doesn't happen unnoticed.

The page uses Stet's look, icons, dialogs and toasts, and extra/sortable for the total's knots. It leaves
out tabs, since the cords have to stay in sight during the test, and tooltips, since the knots are named
in the notebook, where a finger needn't hover. It has too few commands to want shortcuts.
