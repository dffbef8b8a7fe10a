# The Harvest Cords

A puzzle about deciphering numbers. On each island a keeper records harvests in knots, in one of 884
invented ways of counting. She may change base between places, subtract from the next round number,
bundle several units into one knot, or save a knot for a dozen.

1. **Offer** her up to ten piles of 1 to 150 grains, and watch her tie each one. A bar shows how many
   ways of counting still fit, and Hint suggests a revealing pile.
2. **Guess** in your notebook what each knot means. Your guesses show beside the knots.
3. **Go to the storehouse,** read the three harvests on an old record, and tie their missing total.
   You get two tries, and then she explains everything.

New island offers three levels, and Share copies a link to the same puzzle. The browser keeps your game.

    stet run --watch    # serves the page, and needs Node 22.15 or later
    stet test           # some of the tests need Chromium
    stet prove
    stet release        # writes site/dist, to be served at the top of a site

It's written in Stet, whose pages are experimental. It has only been tried in Chromium.

## The rules, and how they're kept

The proofs are about calls that return, so they don't rule out a panic. They say nothing about what's
drawn.

**Each number from 1 to 150 has exactly one cord, which reads back as that number.** This is proved for
every grammar and every assignment of knots. So is that its signs add up to the number, by a separate
definition of what signs mean, that no two numbers share a cord, and that no cord is bare. What each sign
is worth, and that a grammar uses the twists that it's described as having, are only tested.

**The final test avoids the numbers that were asked.** This is proved of its three harvests and of their
total. That those four differ from each other is only tested.

**The final test uses only features that the player could have uncovered.** The brief doesn't say what
"the quantities allowed" are, and here they're any ten piles in range, whichever ones the player chose.
It's proved that each grammar has a *lesson* of at most ten piles, none of them in the test, whose
cords show every feature that the test's cords do. Deciding which features a cord shows is only tested.
A test also goes through all 884 grammars, and checks that each one's lesson rules out the other 883.

**An answer is marked right just when it has the three harvests and the keeper's own cord for the
total.** This is proved. So is that a game has at most ten offerings and two tries, that a repeated pile
costs nothing, and that no pile is accepted once the test has been seen. Going from the marks to a win
or a loss is only tested.

These are only tested:

- The next island counts in a different way, and a hundred in a row at one level don't repeat.
- The test uses each of its island's twists. That's tried once for each grammar, and isn't guaranteed.
- No cord has more than 16 knots, and the labels at the end add up to its number. Both are tried for
  every number in every grammar.
- Hints, the count of ways that still fit, the keeper's remarks and explanations, links, saving, two
  tabs at once, and all that the page shows.

## The code

It's in site/src. These files have the rules, with no vars or views:

| Files | What they decide |
|-|-|
| grammar, language | How a number becomes signs, and signs become knots |
| catalog, island | Which ways of counting there are, and which one an island has |
| evidence, lesson | What some cords reveal, and which piles reveal everything |
| trial, game | The final test, and the course of a game |
| draft, journal | An unfinished answer, and all that's saved |
| runs, verdict, secrets | How cords, mistakes and grammars are put into words |

session and tying hold the state, and the other files are views. An island is worked out from its level
and number, so a change to the catalog changes the puzzle behind each saved game and link.

The page uses Stet's look, icons, dialogs and toasts, and extra/sortable for the total's knots. It leaves
out tabs, since the cords have to stay in sight during the test, and tooltips, since the knots are named
in the notebook, where a finger needn't hover. It has too few commands to want shortcuts.
