import ./views/masthead { Masthead }
import ./views/seat_map { SeatMap }

view Page() {
  <div class="studio dark">
    <Masthead/>
    <main class="floor">
      <div class="sidebar">
        <SeatMap/>
      </div>
    </main>
  </div>
}
