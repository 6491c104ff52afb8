import ./batch { Batch }

pub fn parse_batch(text: Str, also_missing: [Text] = []) -> Batch {
  var reader = batch.Reader(also_missing)
  for line in text.lines() { reader.add_line(line) }
  reader.finish()
}
