// Getting to another island, by choosing a level or by following a friend's link.
import browser
import router
import widgets/dialog
import widgets/toasts
import ./catalog { Level }
import ./island { Island, IslandNumber }
import ./knot_art { KnotIcon }
import ./language { Knot }
import ./session

table emblem(level: Level) -> Knot {
  :gentle   => :seed
  :tangled  => :clover
  :fiendish => :diamond
}

pub view SetSail(on.close) {
  giving_up: Island? = if session.is_midway { session.visit.island } else { none }

  <dialog.Dialog aria-labelledby="set-sail" on.close={on.close()}>
    <h2 id="set-sail">"Sail to a new island"</h2>
    <p>
      "Each has its own way of counting. " if session.is_midway { {what_is_lost()} }
    </p>
    <div class="levels">
      for level in Level.all {
        deciphered = session.deciphered.count(island => island.level == level)
        <button
          on.click={if session.sail_to(session.visit.island.next(level), giving_up) { on.close() }}
        >
          <KnotIcon knot={emblem(level)}/>
          <b>{level.title}</b>
          <span>{level.promise}</span>
          if deciphered > 0 { <small>"{deciphered} deciphered"</small> }
        </button>
      }
    </div>
    <footer><button on.click={on.close()}>"Stay here"</button></footer>
  </dialog.Dialog>
}

fn what_is_lost() -> Text {
  "You’ll lose your unfinished game on {session.visit.island.name()}."
}

pub action share_island() {
  skip if running

  island = session.visit.island
  link = "{window.location.origin}/?island={island.level.name}-{island.number}"
  if await Clipboard.write(link) {
    toasts.show("Copied a link to {island.name()}. It gives nothing away.", kind: :success)
  } else {
    toasts.show("Copy this link: {link}", duration: 0s)
  }
}

task follow_link {
  code = router.query("island") else return
  router.replace("/")
  island = parse_island(code) else {
    toasts.show("That link leads to no island.", kind: :warning)
    return
  }

  // Another tab may begin a different game while the question is open, and then it's asked again.
  var giving_up: Island? = none
  while not session.sail_to(island, giving_up) {
    giving_up = session.visit.island
    question = "Sail to {island.name()}?"
    is_sure =
      await dialog.confirm(question, detail: what_is_lost(), accept: "Sail", decline: "Stay here")
    if not is_sure { return }
  }
}

fn parse_island(code: Str) -> Island? {
  (level, some(number)) = code.cut('-') else return none
  Island { level: try Level.from_name(level), number: try IslandNumber.of(try number.to_int()) }
}
