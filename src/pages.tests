import ./samples { hour }
import ./swells { Metres }

// This was saved by two forced runs with --match, so its anchors and outlines have revisions.
const full_page: Str = embed "golden/page-with-every-field.json"

test "a page with every field is written just as it was saved" {
  expect json.encode(decode(full_page)) == full_page
}

test "a page that has an hour twice is refused, however it's spelled" {
  again = each("2027-03-01T12:00:00Z", "2027-03-01T23:00:00+11:00")
  text = `{"heights":{"2027-03-01T12:00:00Z":1,"AGAIN":2}}`.replace("AGAIN", again)
  expect decode(text.replace(":1,", each(":1,", ":1.001,", ":null,"))) fails json.Error { .. }
}

type Digit = Int where 0 <= it <= 9
type Spelling = plain | scientific | quoted

// A height as another program may write it: whole centimetres, and then any further digits.
data Written { centimetres: u32, further: List<Digit>, spelling: Spelling }

fn Written.json(self) -> Text {
  further = @further.map(digit => "{digit}").join("")
  plain = "{Metres.units(@centimetres)}{further}"
  match @spelling {
    :plain => plain
    :scientific => "0.{@centimetres}{further}e{"{@centimetres}".size - 2}"
    :quoted => "\"{plain}\""
  }
}

fn Written.nearest(self) -> Height {
  is_half_or_more = @further.first() is some(digit) and digit >= 5
  Height(Metres.units(Int(@centimetres) + if is_half_or_more { 1 } else { 0 }))
}

test "any live heights are read to the nearest 0.01 m, and null ones are left out" (
  heights: List<Written?>,
) {
  var members = List<Text>(), expected = Map<Hour, Height>()
  for at, written in heights {
    members.push("\"{hour(at)}\":{written?.json() else "null"}")
    if written is some(height) { expected[hour(at)] = height.nearest() }
  }

  expect decode("\{\"heights\":\{{members.join(",")}\}\}") == Page { heights: expected }
}
