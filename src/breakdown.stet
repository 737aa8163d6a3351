// A time in which a turbine couldn't run, whether or not anyone had stopped it.
import ./hours { Hour }

// `end` is the hour after its last, and is none while the turbine is still broken.
pub data Breakdown { turbine: Text, since: Hour, end: Hour? = none }

// The end of the current hour. An open breakdown has lasted at least one, even if the clock has
// been set back.
pub fn Breakdown.end_so_far(self, now: Hour) -> Hour { max(@since, now) + 1 }
