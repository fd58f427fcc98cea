// Tells the time without jumping when the system's date is set, which could end a wait early.
import json { Json }
import time
import unix

// A time by two clocks. The machine's uptime can't be set, but starts again at each boot.
pub data Stamp { at: Moment, uptime: time.Seconds }
pub Stamp is Json

fn uptime() -> Duration {
  Duration.from_ms(Process.read_clock(:since_boot) / 1_000_000)
}

pub type SteadyClock { start: Stamp }

pub fn SteadyClock.new() -> SteadyClock {
  SteadyClock { start: Stamp { at: Clock.now(), uptime: uptime() } }
}

pub fn SteadyClock.stamp(self) -> Stamp {
  now = uptime()
  Stamp { at: @start.at + (now - @start.uptime), uptime: now }
}

pub fn SteadyClock.now(self) -> Moment { @stamp().at }

// How much further the date has moved, since a stamp from an earlier run, than the time that has
// surely passed. It's negative if the date was set back.
pub fn Stamp.jump_since(self, earlier: Stamp) -> Duration {
  by_date = @at - earlier.at
  by_uptime = if @uptime >= earlier.uptime { @uptime - earlier.uptime } else { @uptime }
  by_date - min(by_uptime, max(by_date, 0s))
}

test "only time that both clocks vouch for has passed" {
  earlier = Stamp { at: Moment.epoch(), uptime: 1h }
  expect Stamp { at: earlier.at + 10s, uptime: 1h + 10s }.jump_since(earlier) == 0s
  expect Stamp { at: earlier.at + 70s, uptime: 1h + 10s }.jump_since(earlier) == 60s
  expect Stamp { at: earlier.at - 50s, uptime: 1h + 10s }.jump_since(earlier) == -50s
  expect Stamp { at: earlier.at + 70s, uptime: 20s }.jump_since(earlier) == 50s  // after a reboot
}
