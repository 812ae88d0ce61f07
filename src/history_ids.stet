// The ids of a mast's history, which mustn't give away an entry that's hidden from its reader.
//
// Most entries are public. One is saved and shown under an id from the store, such as "P", which
// has no dash and sorts after all earlier ids. An entry about a note is private, and has two ids:
// - Its saved id is like "P-0000000000000041". P is the newest public entry before it, or blank if
//   there's none, and 41 is how many entries the mast had. So it sorts into its place, and uses up
//   no id from the store, which would leave a gap that others could see. But that count takes in
//   what's hidden, so a saved id never leaves this file, except to be saved.
// - Its shown id is like "P-2", for the second private entry after P that this reader sees.
//
// A cursor is the shown id of its page's last entry. One that names no entry that the reader sees
// gives the first page, so a guess at a hidden one tells nothing.
import server/store
import ./state { Event, State }

// The id to save a mast's next entry under, if that's private.
pub fn new_private(db: State, mast_id: Str) -> Text {
  claim db.history.row((mast_id, result)) is none

  newest = db.history.all().under(mast_id).reversed().limit(1).keys().first()?.1 else ""
  id = "{newest.cut('-').0}-{db.history.count_under(mast_id).zero_pad(16)}"
  if db.history.has((mast_id, id)) { panic("a mast's count of entries only grows") }
  id
}

// The entries that the reader sees, newest first, with their shown ids. The others are left out
// before the page is cut, so they take no place on one.
pub fn page(
  db: State,
  mast_id: Str,
  cursor: Str,
  limit: Int,
  is_seen: fn(Event) -> Bool,
) -> store.Page<(Text, Event)> {
  saved = db.history.all()
    .under(mast_id)
    .before(saved_key(db, mast_id, cursor, is_seen))
    .reversed()
    .page("", limit, (key, event) => if is_seen(event) { some((key.1, event)) } else { none })
  ids = shown_ids(db, mast_id, saved.items.map(it => it.0), is_seen)
  store.Page {
    items: List.filled_by(saved.items.size, at => (ids[at], saved.items[at].1)),
    next: if saved.next is none { none } else { ids.last() },
  }
}

// `saved_ids` are a page's, so they're newest first and none that's seen is skipped.
fn shown_ids(db: State, mast_id: Str, saved_ids: [Text], is_seen: fn(Event) -> Bool) -> List<Text> {
  var ids = List<Text>(), number = 0
  for saved_id in reverse saved_ids {
    (public_id, count) = saved_id.cut('-')
    number = if count is none {
      0
    } else if ids.is_empty() {
      seen_after(db, mast_id, public_id, is_seen).count(it => it <= saved_id)
    } else {
      number + 1
    }

    ids.push(if number == 0 { saved_id } else { "{public_id}-{number}" })
  }

  ids.reversed()
}

fn saved_key(db: State, mast_id: Str, shown_id: Str, is_seen: fn(Event) -> Bool) -> (Text, Text)? {
  (public_id, some(number)) = shown_id.cut('-') else {
    return if db.history.has((mast_id, shown_id)) { (mast_id, shown_id) } else { none }
  }

  at = try (try number.to_int()).checked_sub(1)
  (mast_id, try seen_after(db, mast_id, public_id, is_seen).get(at))
}

// The saved ids of the entries that are seen between a public one and the next, oldest first.
fn seen_after(db: State, mast_id: Str, public_id: Str, is_seen: fn(Event) -> Bool) -> List<Text> {
  db.history.all()
    .with_prefix((mast_id, "{public_id}-"))
    .filter_map(row => if row.read(event => is_seen(event)) { some(row.key().1) } else { none })
}
