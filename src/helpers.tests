import ./batch { Batch }
import ./batch_csv

pub const open_quote = "a quote isn't closed on its line, and a cell can't have a line break"

pub fn parse_batch(text: Str, also_missing: [Text] = []) -> Batch {
  var reader = batch_csv.Reader(also_missing)
  for line in text.lines() { reader.add_line(line) }
  reader.finish()
}
