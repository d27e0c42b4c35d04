import ./scenes { hour }

// Reads a batch of one entry, which has a time and these fields.
fn read_fields(fields: Str) -> Reading? {
  read_entries("\{\"readings\":[\{\"at\":\"{hour(0)}\",{fields}}]}")[0]
}

fn warm() -> Reading { Reading { at: hour(0), probe: 1, celsius: 3.12 } }

test "a temperature is taken however it's written" {
  celsius = each(`3.12`, `3.125`, `3125e-3`, `"3.125"`, `"+03.125"`, `" 3.125 "`, `"\u0033.12"`)
  expect read_fields(`"probe":1,"celsius":` + celsius) == warm()
}

test "an entry's other fields are ignored, whatever they hold" {
  deep = `"a":` + "[".repeat(20_000) + "]".repeat(20_000)
  others = each(
    `"alarm":true`,
    `"a":1,"a":2`,
    `"a":{"celsius":0,"celsius":1e999}`,
    `"\ud83d":"\ud83d"`,
    deep,
  )
  expect read_fields(others + `,"probe":1,"celsius":3.12`) == warm()
}

test "a probe's number may be written with a point" {
  expect read_fields(`"probe":1.0,"celsius":3.12`) == warm()
  expect read_fields(`"probe":1.5,"celsius":3.12`) is none
}

test "a batch may have 10,000 entries, counting bad ones" {
  expect read_entries("\{\"readings\":[{"5,".repeat(9_999)}5]}").size == 10_000
  expect read_entries("\{\"readings\":[{"5,".repeat(10_000)}5]}") fails json.Error { .. }
}
