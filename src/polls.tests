// Helpers for tests that have to act at a poll, or clear of one. A poll is when the server looks
// for steps and mails that are due. In a scene, that's at each multiple of the interval.
import server/scenarios { wait }

pub const poll_interval = 500ms  // the job library's

// This long after a poll its work is done, and a call still has time to end before the next.
pub const lull_offset = 350ms

// Returns the first poll at or after this time.
pub fn poll_from(time: Moment) -> Moment { Moment.from_ms(time.ms().round_up(poll_interval.ms())) }

pub fn next_poll() -> Moment { poll_from(Clock.now()) }

pub fn wait_until(time: Moment) { wait(time - Clock.now()) }

// Waits for the lull after the next whole second's poll. A history's events come at those times, so
// that none is a race.
pub fn wait_for_next_lull() {
  wait_until(Moment.from_ms(Clock.now().ms().round_up(1s.ms())) + lull_offset)
}
