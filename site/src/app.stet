import widgets/toasts
import widgets/tooltips
import ./desk
import ./views/masthead { Masthead }
import ./views/queue_panel { QueuePanel }
import ./views/race_panel { RacePanel }
import ./views/seat_map { SeatMap }
import ./views/tally_board { TallyBoard }
import ./views/wire { Wire }

view Page() {
  <div class="studio dark">
    <Masthead/>
    <TallyBoard races={desk.tonight.races}/>
    <main class="floor">
      <QueuePanel/>
      <RacePanel race={desk.current}/>
      <div class="sidebar">
        <SeatMap/>
        <Wire/>
      </div>
    </main>
    <toasts.ToastList/>
    <tooltips.Tooltips/>
  </div>
}
