import widgets/dialog
import ./notebook { Notebook }
import ./offering { Offering }
import ./session
import ./storehouse { Storehouse }
import ./wall { Wall }

view Page() {
  island = session.visit.island

  <div class="page dark">
    <header class="masthead">
      <hgroup>
        <h1>"The Harvest Cords"</h1>
        <p>"Isle of {island.name()} · {island.level.promise}"</p>
      </hgroup>
    </header>
    <main class.shore={session.stage == :offering} key={island}>
      if session.stage == :offering { <Offering/> } else { <Storehouse/> }
      <Wall/>
      <Notebook/>
    </main>
    <dialog.ConfirmDialog/>
  </div>
}
