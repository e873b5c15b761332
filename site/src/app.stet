import widgets/toasts
import widgets/tooltips
import ./desk
import ./views/masthead { Masthead }
import ./views/queue_panel { QueuePanel }
import ./views/race_panel { RacePanel }
import ./views/review_panel { ReviewPanel }
import ./views/seat_map { SeatMap }
import ./views/tally_board { TallyBoard }
import ./views/wire { Wire }

view Page() {
  <div class="studio dark">
    <Masthead/>
    <TallyBoard races={desk.tonight.races}/>
    if desk.is_reviewing { <ReviewPanel/> } else { <Floor/> }
    <toasts.ToastList/>
    <tooltips.Tooltips/>
  </div>
}

view Floor() {
  <main class="floor">
    <QueuePanel/>
    <RacePanel race={desk.current}/>
    <div class="sidebar">
      <SeatMap/>
      <Wire/>
    </div>
  </main>
}
