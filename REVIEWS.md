# Reviews

## 2027-01-08, at 72d24e4

### What I tried

- 90 games on the built page in Chromium, on all three levels and on islands 1 and 99999, each with random
  piles, a take-back, a reload, a loss, a nearly right theory and a win. The cords, the marks and the test's
  numbers all agreed with a separate model, so the proved rules that those touch held on the page too.
- A player who takes every hint, on one island of each of the 884 ways of counting, asking whether the
  total needs anything that they haven't seen. That found bug 1.
- Odd piles (0, 151, 2.5, 7.0, 1e2, 008 and none), a held Enter, and double clicks on "New island" and
  "Go to the storehouse" at twelve window sizes. Nothing was spent or lost by mistake.
- A frozen tab, Back after the game had moved on, a tab that hasn't heard of a voyage, full storage (the page
  says so) and a save that's cut short. I looked at the page at 340 and 1280 wide. On four islands, no press
  that I timed took 50 ms.

### Bugs

**1. The cords are called complete, but the total needs an order of knots that no cord has shown.**

- *Input.* Open `/?island=fiendish-231` (Teniso), and offer each pile that Hint suggests: 1, 6, 27, 12 and 5.
  Go to the storehouse, read 13, 42 and 17, and tie their total, 72, as seed, tassel, clover.
- *What it did.* With five piles left, Hint said "I have no secrets left. It is all there on the wall." The wall
  asked "Can you see it?", the button was lit, and its question had no warning. The try was then spent:
  "Your total has the right knots in the wrong order." She wants seed, clover, tassel.
- *Why that's unfair.* 72 needs both the clover (minus one) and the tassel (dozens). No cord on the wall, in
  the old record or in How to play has both kinds of knot. Each has only been seen at the very bottom of a
  cord, so the cords don't say which goes below the other, or that she subtracts in a count of dozens.
  "Try a number" could show the order beforehand, but a theory is optional, and that's gone in the storehouse.
- *The right answer.* README.md says that while a pile is left, the page urges the player on "only if their
  cords show everything that the test could use, and warns them before they go if they don't". So these
  cords should get the warning and an unlit button, and Hint should still have a pile to suggest.
- *How often.* A player who takes every hint gets such a total on 52 of the first 3,000 fiendish islands, such
  as 9, 13 and 14. It also happens on tangled-190 and tangled-306.

**2. The closing explanation doesn't say where the knots for minus one and a dozen hang.** This is minor.

- *Input.* Finish the game above, and read "How they count on Teniso".
- *What it did.* It says "The clover takes 1 away, for a count that’s 1 short of a multiple of 7" and "The
  tassel marks whole dozens, and the other knots count them", and doesn't say where either goes. It ends
  "These piles are enough to give it all away: 1, 5, 6, 12, 27", which are the piles of bug 1.
- *The right answer.* README.md says that the explanation "is enough to tie and label every number". So it
  should settle whether 72 is seed, clover, tassel or seed, tassel, clover, and its piles should show that.

### For the owner to decide

1. **Should a tab that's behind be able to change the next island's game?** README.md calls two tabs only
   tested. A take-back, a theory and the storehouse are refused from such a tab, but piles and jottings
   aren't. A tab showed Vamoni with the jottings "old", and hadn't heard that the game was now Nirimo, with
   "long new notes". Typing "x" replaced Nirimo's jottings with "oldx", and in another run, offering 30 spent
   one of Nirimo's piles. I saw this only when the test kept the news from the tab. In Chromium, a frozen tab
   and one reached by Back both caught up, so I haven't counted it as a bug.
2. **Should the player be told when their save can't be read?** README.md says that it gives a new game. With
   a save cut short, the page opened on Wapule without a word, as a game with nothing in it. The old text is
   kept under another key, but the page offers no way back to it, or to the islands that were deciphered.
