import ./desk
import ./views/masthead { Masthead }
import ./views/queue_panel { QueuePanel }
import ./views/race_panel { RacePanel }
import ./views/seat_map { SeatMap }

view Page() {
  <div class="studio dark">
    <Masthead/>
    <main class="floor">
      <QueuePanel/>
      <RacePanel race={desk.current}/>
      <div class="sidebar">
        <SeatMap/>
      </div>
    </main>
  </div>
}
