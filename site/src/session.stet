// The state of the page, and every way in which it changes.
import storage
import extra/sortable
import ./advice { Advice }
import ./chalk { chalk }
import ./choices { Choice }
import ./game { Game, Offer }
import ./grammar { Quantity }
import ./island { Island, last_number }
import ./journal { Journal, Revision, storage_key }
import ./language { Knot }
import ./marks { Mark, mark_wall }
import ./trial { Crop }

// A save that can't be read may be a newer build's, so it's left alone until the player makes a
// move. Until then, every reload has to choose the same island in its place.
var first_island = Island {
  level: :gentle,
  number: if Storage.get(:local, storage_key) is none { 1 + Random.below(last_number) } else { 1 },
}

live saved = storage.slot(storage_key, Journal(@first_island))

// A newcomer's island is drawn by lot, so it's saved at once, or a reload would draw another.
task keep_first_island {
  if @saved.found is none and not @saved.is_unreadable {
    @saved.change(_ => {})
  }
}

pub live visit = @saved.value.game
pub live notes = @saved.value.notes
pub live theory = @saved.value.theory
pub live draft = @saved.value.draft
pub live stage = @visit.stage()
pub live deciphered = @saved.value.deciphered
pub live is_midway = @saved.value.is_midway()
pub live language = @visit.island.language()
pub live trial = @visit.trial()
pub live knots_in_use = @language.knots_in_use()
pub live knots_shown = @visit.knots_shown()
pub live advice = Advice(@language.grammar, @visit.asked)
pub live marks = mark_wall(@stage, @language, @theory, @visit.asked)

pub fn labels(quantity: Quantity) -> List<Text> {
  chalk(@stage, @language, @notes, @theory, @visit.asked, quantity)
}

pub fn mark_of(pile: Quantity) -> Mark? { @marks.get(try @visit.asked.find(pile)) }

pub fn offer(pile: Quantity) -> Offer { @saved.change(it => it.offer(pile)) }

pub fn take_back(pile: Quantity) -> Bool {
  shown = @visit.island
  @saved.change(it => it.take_back(shown, pile))
}

pub fn guess(knot: Knot, meaning: Str) {
  @saved.change(it => it.notes.guesses[knot.name] = meaning)
}

pub fn jot(jottings: Str) { @saved.change(it => it.notes.jottings = jottings) }

pub fn revise_theory(revision: Revision) {
  shown = @visit.island
  @saved.change(it => it.revise_theory(shown, revision))
}

pub fn choose(choice: Choice) { revise_theory(:choose(choice)) }

pub fn enter_storehouse(shown: Game) { @saved.change(it => it.enter_storehouse(shown)) }

pub fn read_as(crop: Crop, typed: Str) { @saved.change(it => it.draft.readings[crop.name] = typed) }

pub fn tie(knot: Knot) { @saved.change(it => it.draft.tie(knot)) }

pub fn untie(id: Int) { @saved.change(it => it.draft.untie(id)) }

pub fn untie_all() { @saved.change(it => it.draft.knots.clear()) }

pub fn move_knot(move: sortable.Move<Int>) {
  @saved.change(it => move.apply(edit it.draft.knots, tied => tied.id))
}

pub fn hand_in() -> Bool {
  shown = @saved.value
  @saved.change(it => it.hand_in(shown))
}

pub fn sail_to(island: Island, giving_up: Island?) -> Bool {
  @saved.change(it => it.sail_to(island, giving_up))
}
