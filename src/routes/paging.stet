// How every list is asked for and sent.
import json { Json }
import system
import server/http
import server/store
import /src/effort { Effort }

type PageSize = Int where 1 <= it <= 200
pub data Wanted { from: Text = "", limit: PageSize = 50 }
pub Wanted is http.Query

pub data Page<T> { items: List<T>, next: Text? }
pub Page<T: Json> is Json { writes_null = true }

pub fn reply<T: Owned>(take page: store.Page<T>) -> Page<T> {
  Page { items: take page.items, next: take page.next }
}

// Makes a page that also ends once its effort is spent, and then goes on from the last row that it
// looked at. `rows` has to start the same walk each time. A row that isn't in scope takes no
// effort, so it never adds a page, and telling that has to be quick.
pub fn within_effort<V: Copy + Owned, O: store.Order<Text, V, store.InMemory>, T: Copy + Owned>(
  rows: fn() -> store.Iter<Text, V, store.InMemory, O>,
  is_in_scope: fn(V) -> Bool,
  wanted: Wanted,
  to_item: fn(Text, V, edit Effort) -> T?,
  budget: Effort = Effort(),
) -> Page<T> {
  var effort = copy budget, seen = 0, ended_early = false
  page = rows().page<T?>(wanted.from, wanted.limit, (id, row) => {
    if not is_in_scope(row) { return none }

    // The store only stops at a full page, so fill this one with blanks.
    if effort.is_spent() {
      ended_early = true
      return some(none)
    }

    seen += 1
    effort.count_complaint()
    some(some(try to_item(id, row, edit effort)))
  })

  next = if ended_early {
    rows().page<()>(
      wanted.from,
      seen,
      (_, row) => if is_in_scope(row) { () } else { none },
      max_bytes: system.no_limit,
    ).next
  } else {
    page.next
  }

  Page { items: page.items.filter_map(item => item), next }
}
