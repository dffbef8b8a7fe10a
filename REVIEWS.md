# Reviews

## 2027-01-08, at 72d24e4

### What I tried

- 90 games on the built page in Chromium, on all three levels and on islands 1 and 99999, each with random
  piles, a take-back, a reload, a loss, a nearly right theory and a win. The cords, the marks and the test's
  numbers all agreed with a separate model, so the proved rules that those touch held on the page too.
- A player who takes every hint, on one island of each of the 884 ways of counting, asking whether the
  total needs anything that they haven't seen. That found bug 1.
- Odd piles (0, 151, 2.5, 7.0, 1e2, 008 and none), a held Enter, and double clicks on "New island" and
  "Go to the storehouse" at twelve window sizes. Nothing was spent or lost by mistake.
- A frozen tab, Back after the game had moved on, a tab that hasn't heard of a voyage, full storage (the page
  says so) and a save that's cut short. I looked at the page at 340 and 1280 wide. On four islands, no press
  that I timed took 50 ms.

### Bugs

**1. The cords are called complete, but the total needs an order of knots that no cord has shown.**

- *Input.* Open `/?island=fiendish-231` (Teniso), and offer each pile that Hint suggests: 1, 6, 27, 12 and 5.
  Go to the storehouse, read 13, 42 and 17, and tie their total, 72, as seed, tassel, clover.
- *What it did.* With five piles left, Hint said "I have no secrets left. It is all there on the wall." The wall
  asked "Can you see it?", the button was lit, and its question had no warning. The try was then spent:
  "Your total has the right knots in the wrong order." She wants seed, clover, tassel.
- *Why that's unfair.* 72 needs both the clover (minus one) and the tassel (dozens). No cord on the wall, in
  the old record or in How to play has both kinds of knot. Each has only been seen at the very bottom of a
  cord, so the cords don't say which goes below the other, or that she subtracts in a count of dozens.
  "Try a number" could show the order beforehand, but a theory is optional, and that's gone in the storehouse.
- *The right answer.* README.md says that while a pile is left, the page urges the player on "only if their
  cords show everything that the test could use, and warns them before they go if they don't". So these
  cords should get the warning and an unlit button, and Hint should still have a pile to suggest.
- *How often.* A player who takes every hint gets such a total on 52 of the first 3,000 fiendish islands, such
  as 9, 13 and 14. It also happens on tangled-190 and tangled-306.

**2. The closing explanation doesn't say where the knots for minus one and a dozen hang.** This is minor.

- *Input.* Finish the game above, and read "How they count on Teniso".
- *What it did.* It says "The clover takes 1 away, for a count that’s 1 short of a multiple of 7" and "The
  tassel marks whole dozens, and the other knots count them", and doesn't say where either goes. It ends
  "These piles are enough to give it all away: 1, 5, 6, 12, 27", which are the piles of bug 1.
- *The right answer.* README.md says that the explanation "is enough to tie and label every number". So it
  should settle whether 72 is seed, clover, tassel or seed, tassel, clover, and its piles should show that.

### For the owner to decide

1. **Should a tab that's behind be able to change the next island's game?** README.md calls two tabs only
   tested. A take-back, a theory and the storehouse are refused from such a tab, but piles and jottings
   aren't. A tab showed Vamoni with the jottings "old", and hadn't heard that the game was now Nirimo, with
   "long new notes". Typing "x" replaced Nirimo's jottings with "oldx", and in another run, offering 30 spent
   one of Nirimo's piles. I saw this only when the test kept the news from the tab. In Chromium, a frozen tab
   and one reached by Back both caught up, so I haven't counted it as a bug.
2. **Should the player be told when their save can't be read?** README.md says that it gives a new game. With
   a save cut short, the page opened on Wapule without a word, as a game with nothing in it. The old text is
   kept under another key, but the page offers no way back to it, or to the islands that were deciphered.

## 2027-01-08, at 547c50b

A second look at the same code, where the review above didn't look. The numbers go on from there.

### What I tried

All of it was on the built page in Chromium, but for the search of theories, which used a separate model.

- Moving the total's knots with the keys, by clicking their handles and by touch, and leaving a move half
  done. That found bug 3.
- Every theory that the notebook can state, against the cords of a player who takes every hint, on one island
  of each of the 884 ways of counting. That found bug 4.
- Double clicks in 23 situations at eight window sizes, among them "Sail on", "Show the keeper", untying a
  knot, picking a meaning and closing each dialog, and a held Enter on eight buttons. Nothing was lost.
- Odd jottings and guesses (a NUL, half an emoji, 300,000 characters, an input method and Undo), twelve odd
  links, Hint over a pile that isn't valid, and blocked storage (the game plays, and says that it isn't saved).
- A full wall at 650 and 1030 wide, and forced colors. I timed a keystroke in the storehouse, after a try, for
  all 884 ways: half took 6 ms or less, and the slowest took 101 ms.

### Bugs

**3. After a knot is moved with the arrow keys, the total that's marked may not be the one on the screen.**

- *Input.* Open `/?island=fiendish-290` (Vamoni), offer 1, 19 and 24, and go to the storehouse. Read 29, 48
  and 69, and tie ring, diamond, ring, seed, bow. Click the diamond's handle, or press Space on it, and then
  press Up. The total now shows diamond, ring, ring, seed, bow, which is right. Click "Show the keeper".
- *What it did.* It marked the order from before the move, and spent a try: "Your total has the right knots in
  the wrong order." On a last try, that lost the game with the right answer on the screen.
- *The right answer.* README.md says that "the answer that's marked is the one that the player put together".
  So this should win, or else cost no try. It does win if Space is pressed again before the click, but no
  words in sight say so, and only an outline round the handle shows that the move isn't over.

**4. The cords are called complete, but they don't show how far subtraction reaches, or how much the second
place holds, and the total depends on it.** Unlike bug 1, this isn't about the order of knots.

- *Input.* Open `/?island=tangled-87` (Karuwa), and offer each pile that Hint suggests: 1, 3, 27 and 75. State
  the theory base 4, smallest place at the top, a knot for each place and dozens set aside. Make the barrel
  one, the ring, bow and tassel the second to fourth places, the diamond minus one and the seed a dozen. With
  subtraction "up to 1" it fits 4 of 4 cords, and so it does with "up to 2". Go to the storehouse, read 71, 16
  and 51, and tie 138 as "up to 2" would: seed, diamond, diamond, tassel, tassel.
- *What it did.* With six piles left, Hint said "I have no secrets left. It is all there on the wall." The wall
  asked "Can you see it?", the button was lit, and its question had no warning. The try was then spent: "Your
  total is not a cord that I would ever tie." The ending says that those four piles "give it all away".
- *Why that's unfair.* Once its dozen is set aside, 138 is 2 short of a round number. No cord on the wall or in
  the old record is, so none shows whether she ties two ones or takes two away. One way of counting fits only
  because no island takes two away in base 4, which the page never says, though the notebook offers it.
- *Another input.* On fiendish-11 (Soteni), the hints are 1, 19, 5, 12 and 18, and the record is 72, 21 and 26.
  No cord has more than one twenty, so every second base fits them all. "The same" and 2 to 6 give six
  different cords for the total, 119, and "Three or four twists" allows each. Trying 5 and then 4 lost the game.
- *The right answer.* README.md says that while a pile is left, the page urges the player on "only if their
  cords show everything that the test could use, and warns them before they go if they don't". These cords
  meet its definition of complete, but not that rule, and one more pile would settle either doubt. They
  should get the warning and an unlit button, and Hint should have a pile to suggest.
- *How often.* For a player who takes every hint, on 44 of those 884 islands: 8 for subtraction, and 36, all
  fiendish, for the second base. That counts only rival theories that also fit the old record and the
  level's number of twists. The simplest theory is the right one in both inputs, so many will guess it.

**5. With a light high-contrast theme, the chalk can't be read.** This is minor.

- *Input.* Turn on forced colors with a light scheme (I used Chromium's emulation). Offer a pile and type a
  guess, or finish a game.
- *What it did.* The wall turned white and the other words black, but the chalk stayed pale cream. That hides
  the guesses beside the knots, and the true worths at the end.
- *The right answer.* README.md says that "your guesses show beside the knots", so they should be legible.

### For the owner to decide

3. **Should "New island" lead to an island that's already deciphered?** SPEC.md says that each new game invents
   a different way of counting. I won Vamoni (fiendish-290), opened a link to fiendish-289, and chose New island
   and Fiendish. That was Vamoni again, with the same record, 29, 48 and 69, and no word that I'd been there.
   So a player who always comes in by one link, as from a friend's message, is sent to the same islands each
   time. README.md promises only that a hundred voyages in a row don't repeat, so I haven't counted it as a bug.
