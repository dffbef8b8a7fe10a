// The keeper ties a cord one knot at a time. That's only a show, and the game never waits for it.
import ./grammar { Quantity }
import ./island { Island }
import ./session

const time_per_knot = 380ms

data Work { island: Island, pile: Quantity }

var work: Work? = none
pub var knots_tied = 0

// A cord that leaves the wall leaves her hands too, whichever tab took it back.
pub live pile_in_hand: Quantity? = if @work is some(work) and work.island == session.visit.island {
  session.visit.asked.first_where(pile => pile == work.pile)
} else {
  none
}

pub action tie(pile: Quantity) {
  restart if running

  @work = Work { island: session.visit.island, pile }
  @knots_tied = 0
  for _ in session.language.tie(pile) {
    await sleep(time_per_knot)
    @knots_tied += 1
  }
}
