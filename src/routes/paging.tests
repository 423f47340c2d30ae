// Whether each row is wanted, and how many fixes it takes to find that out.
data Row { is_wanted: Bool, cost: u16, is_in_scope: Bool = true }

fn page_of(table: store.Table<Text, Row>, wanted: Wanted, budget: Int) -> Page<Text> {
  within_effort(
    () => table.all().reversed(),
    wanted,
    row => if row.is_in_scope { some(row.cost) } else { none },
    (id, row, cost, effort) => {
      effort.count_fixes(cost)
      if row.is_wanted { copy id } else { none }
    },
    Effort(budget),
  )
}

fn table_of(rows: [Row]) -> store.Table<Text, Row> {
  var table: store.Table<Text, Row> = store.Table()
  for number, row in rows { table.put(number.zero_pad(6), row) }
  table
}

test "wherever pages end, they have each wanted row once, in order" (
  rows: List<Row>,
  limit: PageSize,
  budget: u16,
) {
  table = table_of(rows)
  var found = List<Text>(), from = "", pages = 0
  loop {
    page = page_of(table, Wanted { from, limit }, Int(budget) + 1)
    pages += 1
    expect page.items.size <= limit and pages <= max(rows.size, 1)
    found.append(page.items)
    from = page.next else break
  }

  expect found == table.all().reversed().keys().filter(id => {
    table.get(id) is some(row) and row.is_in_scope and row.is_wanted
  })
}

fn page_sizes(rows: [Row], limit: PageSize, budget: Int) -> List<Int> {
  table = table_of(rows)
  var sizes = List<Int>(), from = ""
  loop {
    page = page_of(table, Wanted { from, limit }, budget)
    sizes.push(page.items.size)
    from = page.next else return sizes
  }
}

test "rows that are out of scope add no page" (rows: List<Row>, limit: PageSize, budget: u16) {
  expect page_sizes(rows, limit, Int(budget) + 1)
    == page_sizes(rows.filter(row => row.is_in_scope), limit, Int(budget) + 1)
}

test "a page ends when its effort is spent, even with no items" {
  table = table_of(List.filled_by(10_000, number => Row { is_wanted: number == 0, cost: 500 }))
  first = page_of(table, Wanted { limit: each(1, 200) }, 9_999_000)
  expect first.items.is_empty()

  last = page_of(table, Wanted { from: try first.next }, 1)
  expect last.items == ["000000"] and last.next is none
}
