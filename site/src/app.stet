import widgets/dialog
import ./ending { Outcome, Secrets }
import ./notebook { Notebook }
import ./offering { Offering }
import ./session
import ./storehouse { Storehouse }
import ./wall { Wall }

view Page() {
  island = session.visit.island

  <div class="page dark">
    <header class="masthead">
      <hgroup>
        <h1>"The Harvest Cords"</h1>
        <p>"Isle of {island.name()} · {island.level.promise}"</p>
      </hgroup>
    </header>
    <main data-stage={session.stage.name} key={island}>
      match session.stage {
        :offering => <Offering/>
        :storehouse => <Storehouse/>
        :won | :lost => {
          <Outcome/>
          <Secrets/>
        }
      }
      <Wall/>
      if session.stage is :offering | :storehouse { <Notebook/> }
    </main>
    <dialog.ConfirmDialog/>
  </div>
}
