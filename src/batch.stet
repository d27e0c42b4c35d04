// Reads an upload's body, so that nothing in one entry can spoil another.
import error
import json { Json }
import ./rounding
import ./treatment { Probe, Reading }

const max_entries = 10_000

// Returns each entry's reading, or none in the place of one that's invalid.
pub fn read_entries(body: Str) -> List<Reading?> {
  // The entries are left unparsed here, or one that repeats a name would fail the whole body.
  options = json.Options { from_request: true, max_depth: 2, keep_deeper_raw: true }
  batch = json.parse_with(body, options)
  for field in batch.root().entries() {
    if field.name != "readings" {
      unknown = error.bad_request("isn't a known field", code: "unknown_name")
      fail error.with_field(unknown, field.name)
    }
  }

  batch.at("readings").list(max_items: max_entries, entry => read_entry(entry))
}

data Entry is Json { at: json.RawJson, probe: json.RawJson, celsius: json.RawJson }

fn read_entry(node: json.Node) -> Reading? {
  // The lenient reader skips other fields whatever they hold, but would take a number for a time.
  entry = node.decode<Entry>() catch _ { return none }
  at = json.decode_strict<Moment>(entry.at.text()) catch _ { return none }
  probe = try read_probe(entry.probe.text())
  number = json.unquote(entry.celsius.text()) else entry.celsius.text()
  Reading { at, probe, celsius: try rounding.read_celsius(number.trim()) }
}

// In quotes, a probe has to be just its digit.
fn read_probe(sent: Str) -> Probe? {
  text = json.unquote(sent) else return json.try_decode<Probe>(sent)
  if text.size != 1 { return none }
  Probe.of(try text.to_int())
}
