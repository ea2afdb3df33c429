// Copying an apartment's rows to a tenancy, as its starting record and its handover need.
import server/store { Table }

// Rows by an apartment or a tenancy, and then by their own id.
type Rows<V: Copy + Owned> = Table<(Text, Text), V>

pub fn copy_all<V: Copy + Owned>(
  source: Rows<V>,
  apartment: Str,
  edit target: Rows<V>,
  tenancy: Str,
) {
  claim every id: Text {
    source.row((apartment, id)) is none
      or identical(target.row((tenancy, id)), source.row((apartment, id)))
  }

  claim only_adds_copies(source, apartment, target, old target, tenancy)

  found = source.all().under(apartment).to_list()
  for done, ((_, id), row) in found {
    invariant only_adds_copies(source, apartment, target, old target, tenancy)
    invariant every (key, seen) in found[..done] {
      identical(target.row((tenancy, key.1)), some(seen))
    }

    target.insert((tenancy, id), row)
  }
}

spec fn only_adds_copies<V: Copy + Owned>(
  source: Rows<V>,
  apartment: Str,
  target: Rows<V>,
  earlier: Rows<V>,
  tenancy: Str,
) -> Bool {
  every key: (Text, Text) {
    identical(target.row(key), earlier.row(key))
      or (key.0 == tenancy
        and earlier.row(key) is none
        and identical(target.row(key), source.row((apartment, key.1))))
  }
}
