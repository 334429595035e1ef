// Days for any test to use. A scene begins on March 1, 2027.

pub fn march(day: Int) -> Date { Date.of(2027, 3, day) else panic("that's not in March") }

pub fn date(text: Str) -> Date { Date.parse(text) else panic("{text} is no date") }
