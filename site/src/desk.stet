// The page's state: the night, its clock, and which race is open.
import ./night/evening { replay }
import ./night/script { script_for }

const first_night = 4

// The editor's shift starts at 10 PM, when there's enough in to work with.
const shift_start = 120

// `minute` is how long one of the night's minutes lasts.
pub table Pace | label: Str | minute: Duration {
  steady       | "1×"       | 2s
  brisk        | "2×"       | 1s
  frantic      | "5×"       | 400ms
}

pub var tonight = replay(script_for(first_night), [], shift_start)
pub var pace = Pace.steady
pub var is_running = false
pub var open_race: Size? = none

task run_clock {
  run while @is_running and not @tonight.is_over()
  restart on @pace

  loop {
    await sleep(@pace.minute)
    @tonight.tick()
  }
}

pub fn toggle_clock() { @is_running = not @is_running }

pub fn set_pace(chosen: Pace) { @pace = chosen }

pub fn skip_ahead() { @tonight.skip_ahead() }

pub fn open(race: Size) { @open_race = race }
