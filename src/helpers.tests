import json
import time { YearMonth }
import ./catalog { Catalog }

pub const catalog_json: Str = embed "../examples/catalog.json"

pub fn example_catalog() -> Catalog { json.decode_strict<Catalog>(catalog_json) }

pub fn month(text: Str) -> YearMonth { YearMonth.parse(text) else panic("that isn't a month") }
