// The names of the files in a store's folder.
part of store

const manifest_name = "manifest"
const segment_prefix = "segment-"
const draft_prefix = "draft-"

// The ids of the segments that one change has begun to write. Both ends are included.
data Draft { first: Int, last: Int }

fn file_name(id: Int) -> Text { "{segment_prefix}{id.zero_pad(6)}" }

// Returns none for a name that the store wouldn't give to a segment.
fn segment_id(name: Str) -> Int? {
  id = try name.strip_prefix(segment_prefix)?.to_int()
  if name == file_name(id) { id } else { none }
}

fn Draft.file_name(self) -> Text { "{draft_prefix}{@first.zero_pad(6)}-{@last.zero_pad(6)}" }

// Returns none for a name that the store wouldn't give to a draft.
fn parse_draft(name: Str) -> Draft? {
  (first, last) = (try name.strip_prefix(draft_prefix)).cut('-')
  draft = Draft { first: try first.to_int(), last: try last?.to_int() }
  if name == draft.file_name() { draft } else { none }
}
