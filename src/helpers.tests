// Helpers for the tests of several modules.
import time { Date }
import ./intake { Quota }

pub fn september(day: Int) -> Date { Date.of(2026, 9, day) else panic("September has 30 days") }

pub fn merit(course: Str) -> Quota { Quota { course, category: "merit" } }
