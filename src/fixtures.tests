// What the tests share: the example dossier, and dates.
import time { Date }
import ./units { Day }

pub const valley: Str = embed "../examples/valley.json"

pub fn date(text: Str) -> Date { Date.read(text) else panic("a test's date is valid") }

pub fn day_of(text: Str) -> Day { date(text).day_number() }
