// The wording of what a load did, or would do.
import ./batch { Batch }
import ./previewing { Effect, Preview }

pub fn accessions_text(count: Int) -> Text { count.with_noun("accession", "accessions") }

pub fn markers_text(count: Int) -> Text { count.with_noun("marker", "markers") }

pub fn batch_size(batch: Batch) -> Text {
  results = batch.result_count().with_noun("result", "results")
  "{results} for {accessions_text(batch.accessions.list.size)}"
}

pub fn summary(batch: Batch, preview: Preview) -> Text {
  calls = Effect.all.map(effect => "{preview.calls[Int(effect)].with_commas()} {effect.label}")
  var text = "would save: {batch_size(batch)}\n"
  text.add("new: {accessions_text(preview.new_accessions)}, {markers_text(preview.new_markers)}\n")
  text.add("calls: {calls.join(", ")}\n")

  for variant in preview.new_variants.keys().sorted() {
    text.add("new variant at {markers_text(preview.new_variants[variant])}: {variant}\n")
  }

  var differing = preview.accessions.filter(accession => accession.changed > 0)
  differing.sort_by(accession => (-accession.changed, accession.number))
  for accession in differing {
    compared = markers_text(accession.changed + accession.confirmed)
    text.add("differs at {accession.changed.with_commas()} of {compared}: {accession.name}\n")
  }

  text
}
