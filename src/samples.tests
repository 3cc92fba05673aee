// Shorthand that the other tests share.
import time { Date }

pub fn july(day: Int) -> Date { Date.of(2027, 7, day) else panic("July has no such day") }
