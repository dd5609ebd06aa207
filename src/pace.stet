// The street's time, which may run faster than real time.
import tasks

pub type Speed = Int where 1 <= it <= 1000

pub type Pace { started: MonotonicTime, speed: Speed }

pub fn Pace.new(speed: Speed) -> Pace { Pace { started: Clock.monotonic(), speed } }

pub fn Pace.elapsed(self) -> Duration { (Clock.monotonic() - @started) * @speed }

// Returns false if the wait was interrupted.
pub fn Pace.wait(self, time: Duration) -> Bool { tasks.sleep(time / @speed) is :woke }
