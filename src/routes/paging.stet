// How every list is asked for and sent.
import json { Json }
import system
import server/http
import server/store
import /src/effort { Effort }

type PageSize = Int where 1 <= it <= 200
pub data Wanted { from: Text = "", limit: PageSize = 50 }
pub Wanted is http.Query

pub data Page<T> { items: List<T>, next: Text? }
pub Page<T: Json> is Json { writes_null = true }

pub fn reply<T: Owned>(take page: store.Page<T>) -> Page<T> {
  Page { items: take page.items, next: take page.next }
}

// Makes a page that also ends once its effort is spent, and then goes on from the last row that it
// spent any on. `rows` has to start the same walk each time.
//
// `read_row` has to be quick, and a row for which it returns none takes no effort, so it never adds
// a page. `to_item` is given the row and what was read from it, and does the slow work.
pub fn within_effort<V: Copy + Owned, O: store.Order<Text, V, store.InMemory>, R, T: Copy + Owned>(
  rows: fn() -> store.Iter<Text, V, store.InMemory, O>,
  wanted: Wanted,
  read_row: fn(V) -> R?,
  to_item: fn(Text, V, R, edit Effort) -> T?,
  budget: Effort = Effort(),
) -> Page<T> {
  var effort = copy budget, walked = 0, finished = 0, ended_early = false
  page = rows().page<T?>(wanted.from, wanted.limit, (id, row) => {
    walked += 1
    contents = try read_row(row)

    // The store only stops at a full page, so fill this one with blanks.
    if effort.is_spent() {
      ended_early = true
      return some(none)
    }

    finished = walked
    effort.count_complaint()
    some(some(try to_item(id, row, contents, edit effort)))
  })

  // Only the store can make a cursor, so have it end a page at the last row that was finished.
  next = if ended_early {
    rows().page<()>(wanted.from, finished, (_, _) => (), max_bytes: system.no_limit).next
  } else {
    page.next
  }

  Page { items: page.items.filter_map(item => item), next }
}
