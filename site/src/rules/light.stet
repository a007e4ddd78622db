// What's left of the day, and what there's still time for.

pub data Light { seconds: F64 }

// Whether something that takes this long would be done before night.
pub fn Light.lasts(self, seconds: F64) -> Bool { seconds <= @seconds }

expect Light { seconds: 60.0 }.lasts(60.0) and not Light { seconds: 60.0 }.lasts(60.2)
