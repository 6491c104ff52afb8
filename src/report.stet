// The wording of what a load did, or would do.
import ./batch { Batch }
import ./previewing { Effect, Preview }

pub fn accessions_text(count: Int) -> Text { count.with_noun("accession", "accessions") }

pub fn markers_text(count: Int) -> Text { count.with_noun("marker", "markers") }

pub fn batch_size(batch: Batch) -> Text {
  results = batch.result_count().with_noun("result", "results")
  "{results} for {accessions_text(batch.accessions.list.size)}"
}

// Returns the positions of the preview's accessions, in the order that a search would list them.
fn search_order(preview: Preview) -> List<Int> {
  var order = List<Int>.filled_by(preview.accessions.size, at => at)
  order.sort_by_int(at => preview.accessions[at].number)
  order
}

pub fn summary(batch: Batch, preview: Preview) -> Text {
  calls = Effect.all.map(effect => "{preview.calls[Int(effect)].with_commas()} {effect.label}")
  var text = "would save: {batch_size(batch)}\n"
  text.add("new: {accessions_text(preview.new_accessions)}, {markers_text(preview.new_markers)}\n")
  text.add("calls: {calls.join(", ")}\n")

  for variant in preview.new_variants.keys().sorted() {
    text.add("new variant at {markers_text(preview.new_variants[variant])}: {variant}\n")
  }

  var differing = search_order(preview).filter(at => preview.accessions[at].changed > 0)
  differing.sort_by_int(at => -preview.accessions[at].changed)
  for at in differing {
    accession = preview.accessions[at]
    compared = markers_text(accession.changed + accession.confirmed)
    text.add("differs at {accession.changed.with_commas()} of {compared}: {accession.name}\n")
  }

  text
}

// Writes the calls that would be changed or blanked, as a batch that puts them back.
pub fn write_list<E>(preview: Preview, add: fn([u8]) fails E) {
  row_ends = preview.replacements.map(
    each => ",{cell(each.marker)},{cell(each.call)},{cell(each.becomes else "")}\n"
  )

  add("accession,marker,call,becomes\n")
  for at in search_order(preview) {
    accession = preview.accessions[at]
    name = cell(accession.name)
    for position in accession.replacements {
      add(name)
      add(row_ends[position])
    }
  }
}

// A `csv.Writer` would also quote a name that starts with a byte order mark.
fn cell(name: Str) -> Text {
  if name.has(',') or name.has('"') { "\"{name.replace("\"", "\"\"")}\"" } else { name }
}
