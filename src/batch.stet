// Reads an upload's body, so that nothing in one entry can spoil another.
import json
import ./treatment { Reading }

const max_entries = 10_000

// Returns each entry's reading, or none in the place of one that's invalid.
pub fn read_entries(body: Str) -> List<Reading?> {
  // The entries are left unparsed here, or one that repeats a name would fail the whole body.
  options = json.Options { from_request: true, max_depth: 2, keep_deeper_raw: true }
  batch = json.parse_with(body, options)
  batch.deny_unknown_names(["readings"])
  batch.at("readings").list(max_items: max_entries, entry => read_entry(entry))
}

fn read_entry(entry: json.Node) -> Reading? {
  entry.decode_strict<Reading>() catch _ { none }
}
