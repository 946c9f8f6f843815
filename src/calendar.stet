import system
import time { Date }
import zone

// Absences begin and end at local midnight.
pub fn today() -> Date { zone.local(system.time_zone()).to_local(Clock.now()).date }
