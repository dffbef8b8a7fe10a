import ./helpers { namoni, nirimo, theory_of, vamoni }
import ./trial { Crop }

// On Namoni, 48 shows the ring, the tassel and the bow.
fn with_theory() -> Journal {
  var journal = Journal(namoni)
  _ = journal.offer(48)
  for revision in [Revision.start, :choose(:first_base(5)), :give(:bow, :one)] {
    journal.revise_theory(namoni, revision)
  }

  journal
}

test "starting a theory again, as from a second tab, keeps the one that's there" {
  var journal = with_theory()
  journal.revise_theory(namoni, :start)
  expect journal.theory == theory_of([:first_base(5)], [(:bow, :one)])
}

test "a theory that's been rubbed out isn't brought back by a change to it" {
  var journal = with_theory()
  for revision in [Revision.rub_out, :choose(:reach(1)), :give(:bow, :one)] {
    journal.revise_theory(namoni, revision)
    expect journal.theory is none
  }
}

test "only a knot in the notebook takes a meaning" {
  var journal = with_theory()
  journal.revise_theory(namoni, :give(:barrel, :fourth))
  expect journal == with_theory()
  journal.enter_storehouse(journal.game)
  journal.revise_theory(namoni, :give(:barrel, :fourth))
  expect journal.theory == theory_of([:first_base(5)], [(:bow, :one), (:barrel, :fourth)])
}

test "a theory is unfinished work, and doesn't reach the next island" {
  var journal = Journal(namoni)
  journal.revise_theory(namoni, :start)
  expect not journal.sail_to(vamoni, none)
  expect journal.sail_to(vamoni, namoni) and journal.theory is none
  journal.revise_theory(namoni, :start)
  expect journal.theory is none
}

test "a theory can't be changed once the game is over" (revision: Revision) {
  var journal = with_theory()
  journal.enter_storehouse(journal.game)
  for crop in Crop.all { journal.draft.readings[crop.name] = "1" }
  for _ in 0..2 {
    journal.draft.tie(:bow)
    expect journal.hand_in(copy journal)
  }

  journal.revise_theory(namoni, revision)
  expect journal.game.stage() == :lost and journal.theory == with_theory().theory
}

// The cord for 4 is a tassel and a diamond.
test "taking a pile back loses the meanings of the knots that only its cord had, and no guess" {
  var journal = with_theory()
  _ = journal.offer(4)
  for revision in [Revision.choose(:reach(1)), :give(:tassel, :second), :give(:diamond, :debt)] {
    journal.revise_theory(namoni, revision)
  }

  journal.notes.guesses["diamond"] = "less"
  expect journal.take_back(namoni, 4) and journal.notes.guess(:diamond) == "less"
  expect journal.theory
    == theory_of([:first_base(5), :reach(1)], [(:bow, :one), (:tassel, :second)])
}

test "a pile isn't taken back for a tab that shows another island, or an earlier pile" {
  var journal = with_theory()
  _ = journal.offer(4)
  before = journal
  expect not journal.take_back(vamoni, 4) and not journal.take_back(namoni, 48)
  expect journal == before
}

test "having taken a pile back is unfinished work, and each visit has its own" {
  var journal = Journal(nirimo)
  for _ in 0..2 {
    _ = journal.offer(7)
    expect journal.take_back(nirimo, 7) and journal.is_midway()
    expect not journal.sail_to(vamoni, none)
    expect journal.sail_to(vamoni, nirimo) and journal.sail_to(nirimo, none)
  }
}

test "any theory that a player can reach is saved whole" (revisions: List<Revision>) {
  var journal = with_theory()
  journal.enter_storehouse(journal.game)
  for revision in revisions { journal.revise_theory(namoni, revision) }
  expect json.try_decode<Journal>(json.encode(journal)) == journal
}
