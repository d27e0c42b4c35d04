import ./scenes { hour }

// Reads a batch of one entry, which has a time and these fields.
fn read_fields(fields: Str) -> Reading? {
  read_entries("\{\"readings\":[\{\"at\":\"{hour(0)}\",{fields}}]}")[0]
}

fn warm() -> Reading { Reading { at: hour(0), probe: 1, celsius: 3.12 } }

test "a temperature is taken however it's written" {
  celsius = each(`3.12`, `3.125`, `3125e-3`, `"3.125"`, `"+03.125"`, `" 3.125 "`, `"\u0033.12"`)
  expect read_fields(`"probe":1,"celsius":` + celsius) == warm()
}

test "an entry's other fields are ignored, whatever they hold" {
  deep = `"a":` + "[".repeat(20_000) + "]".repeat(20_000)
  others = each(
    `"alarm":true`,
    `"a":1,"a":2`,
    `"a":{"celsius":0,"celsius":1e999}`,
    `"\ud83d":"\ud83d"`,
    deep,
  )
  expect read_fields(others + `,"probe":1,"celsius":3.12`) == warm()
}

test "a probe's number may be written with a point" {
  expect read_fields(`"probe":1.0,"celsius":3.12`) == warm()
  expect read_fields(`"probe":1.5,"celsius":3.12`) is none
}

type Spelling = bare | quoted | escaped

fn Spelling.write(self, number: Str) -> Text {
  match self {
    :bare => number
    :quoted => json.quote(number)
    :escaped => `"` + number.bytes.map(byte => `\u` + Int(byte).hex(4)).join("") + `"`
  }
}

type OffsetHours = Int where -12 <= it <= 14

test "any reading is read back, however its logger spells each field" (
  probe: Probe,
  celsius: treatment.Celsius,
  offset: OffsetHours,
  probe_spelling: Spelling,
  celsius_spelling: Spelling,
) {
  sign = if offset < 0 { "-" } else { "+" }
  at = "{hour(offset)}".replace("Z", "{sign}{offset.abs().zero_pad(2)}:00")
  body = `{"readings":[{"at":"TIME","probe":PROBE,"celsius":CELSIUS}]}`
    .replace("TIME", at)
    .replace("PROBE", probe_spelling.write("{probe}"))
    .replace("CELSIUS", celsius_spelling.write(celsius.text()))
  expect read_entries(body) == [some(Reading { at: hour(0), probe, celsius })]
}

test "a text is a probe exactly when it's one digit from 1 to 8" {
  pieces = `|0|1|2|3|4|5|6|7|8|9| |+|-|.0|e0|١|"`.split('|').list()
  text = "{each(pieces)}{each(pieces)}"
  expected = ["1", "2", "3", "4", "5", "6", "7", "8"].find(text).map(index => index + 1)
  expect read_fields(`"celsius":3,"probe":` + json.quote(text))?.probe == expected
}

test "a batch may have 10,000 entries, counting bad ones" {
  expect read_entries("\{\"readings\":[{"5,".repeat(9_999)}5]}").size == 10_000
  expect read_entries("\{\"readings\":[{"5,".repeat(10_000)}5]}") fails json.Error { .. }
}
