// The query and the reply of a route that lists rows.
import codec
import json { Json }
import server/http
import server/store

type PageSize = Int where 1 <= it <= 1_000

// `from` is the `next` of the page before.
pub data Wanted { from: Text = "", limit: PageSize = 100 }
pub Wanted is http.Query

pub data Listing<T> { items: List<T>, next: Text? }
pub Listing<T: Json> is Json { writes_null = true }

pub fn listing<T: Owned>(take page: store.Page<T>) -> Listing<T> {
  Listing { items: take page.items, next: take page.next }
}

// A page of `items`, which are in the order of their names. Its `next` holds the last name, so it
// keeps its place as items are added. As in the store, a `from` that isn't from the list `list_id`
// gets the first page.
pub fn by_name<T: Copy + Owned>(
  items: [T],
  list_id: Str,
  wanted: Wanted,
  name_of: fn(T) -> Text,
) -> Listing<T> {
  prefix = "{list_id}/"
  var start = 0
  if codec.from_hex(wanted.from) is some(cursor)
      and cursor.strip_prefix(prefix) is some(last_name) {
    start = items.partition_point(item => name_of(item).bytes <= last_name)
  }

  end = start + wanted.limit
  if end >= items.size { return Listing { items: items[start..], next: none } }
  Listing { items: items[start..end], next: codec.hex(prefix + name_of(items[end - 1])) }
}
