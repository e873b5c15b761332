// The live clock.
import ./session

// `minute` is how long one of the night's minutes lasts.
pub table Pace | label: Str | minute: Duration {
  steady       | "1×"       | 2s
  brisk        | "2×"       | 1s
  frantic      | "5×"       | 400ms
}

pub var pace = Pace.steady
pub var is_running = false

task keep_time {
  run while @is_running and not session.tonight.is_over()
  restart on @pace

  loop {
    await sleep(@pace.minute)
    session.pass_minute()
  }
}

pub fn toggle() { @is_running = not @is_running }

pub fn pause() { @is_running = false }

pub fn set_pace(chosen: Pace) { @pace = chosen }
