// Helpers that the library's tests share.
import time { Date }

pub fn on(text: Str) -> Date { Date.parse(text) else panic("a test has an invalid date") }
