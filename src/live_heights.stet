// Other programs write a page's live heights too, and may leave the stray digits of a float, or
// null for an hour that has been cleared.
import decimal
import json { Json, RawJson }
import ./hours { Hour }
import ./surf { Height }
import ./swells { Metres }

// `warnings` is named because `rest` wouldn't keep its line breaks.
data LoosePage is Json {
  heights: Map<Hour, RawJson> = Map(),
  warnings: RawJson? = none,
  rest: json.Unknown = json.Unknown.empty(),
}

// Returns the page's JSON with each live height rounded, and with no hour that's null. Anything
// else is left as it is, so that a height that's negative or isn't a number is still refused.
pub fn tidied(body: [u8]) -> Text {
  var page = json.decode<LoosePage>(body)
  page.heights.retain((_, written) => written.text() != "null")
  for _, edit written in page.heights {
    if nearest_height(written) is some(height) { written = json.encode_raw(height) }
  }

  json.encode(page)
}

// Rounds to the nearest 0.01 m, and an exact half goes up. It goes by the digits, since a float
// can't tell a half from a number just under it. Returns none if it's negative, too large or no
// number.
fn nearest_height(written: RawJson) -> Height? {
  valid = try json.Number.of(written.text().trim_chars("\""))  // A decimal may be in quotes.
  number = try decimal.split(valid.source)
  (digits, scale) = number.significant()
  if digits.is_empty() { return 0 }
  if number.is_negative { return none }

  dropped = max(-Metres.places - scale, 0)
  if dropped > digits.size { return 0 }

  kept = digits.size - dropped
  rounded_down = try Metres.read("0{digits[..kept]}e{scale + dropped}")
  is_half_or_more = digits.get(kept) is some(digit) and digit >= '5'
  Height.of(if is_half_or_more { try rounded_down.checked_add(0.01) } else { rounded_down })
}
