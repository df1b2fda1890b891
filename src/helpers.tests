import time { YearMonth }

pub fn month(text: Str) -> YearMonth { YearMonth.parse(text) else panic("that isn't a month") }
