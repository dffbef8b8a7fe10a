import icons { Icon }
import widgets/dialog
import widgets/toasts
import ./ending { Outcome, Secrets }
import ./guide { Guide }
import ./notebook { Notebook }
import ./offering { Offering }
import ./session
import ./storehouse { Storehouse }
import ./voyage { SetSail }
import ./wall { Wall }

view Page() {
  var is_reading_guide = false
  var is_setting_sail = false

  island = session.visit.island

  <div class="page dark">
    <header class="masthead">
      <hgroup>
        <h1>"The Harvest Cords"</h1>
        <p>"Isle of {island.name()} · {island.level.promise}"</p>
      </hgroup>
      <div class="tools">
        <button class="ghost" on.click={@is_reading_guide = true}>
          <Icon name={icons.book_open}/>"How to play"
        </button>
        <button class="ghost" on.click={voyage.share_island()}>
          <Icon name={icons.link}/>"Share"
        </button>
        <button class="ghost" on.click={@is_setting_sail = true}>
          <Icon name={icons.sailboat}/>"New island"
        </button>
      </div>
    </header>
    <main data-stage={session.stage.name} key={island}>
      match session.stage {
        :offering => <Offering/>
        :storehouse => <Storehouse/>
        :won | :lost => {
          <Outcome on.sail={@is_setting_sail = true}/>
          <Secrets/>
        }
      }
      <Wall/>
      if not session.stage.is_over() { <Notebook/> }
    </main>
    if @is_reading_guide { <Guide on.close={@is_reading_guide = false}/> }
    if @is_setting_sail { <SetSail on.close={@is_setting_sail = false}/> }
    <dialog.ConfirmDialog/>
    <toasts.ToastList/>
  </div>
}
