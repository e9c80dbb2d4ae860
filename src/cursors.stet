// A session's cursors. Each holds a query's answer as it was when the cursor was opened.
import ./rejection { Rejection }
import ./units { Name }

const max_cursors = 16

// The most rows that a session's cursors may hold in all. A shipment's orders always fit.
const max_rows = 100_000

pub const max_fetch = 10_000

// A query's answer. Spaces separate the cells of a row, and commas the names of the columns.
pub type Sheet { pub readonly columns: Text, pub readonly rows: List<Text> = [] }

pub fn Sheet.new(columns: Str) -> Sheet { Sheet { columns } }

pub fn Sheet.add(edit self, take row: Text) {
  if @rows.size >= max_rows { fail Rejection.too_many_rows }
  @rows.push(row)
}

type Cursor { rows: List<Text>, is_about_draft: Bool, position: Size = 0 }
  where position <= rows.size

pub data Page { rows: List<Text>, left: Size }

pub type Cursors { by_name: Map<Name, Cursor> = Map() }

pub fn Cursors.new() -> Cursors { Cursors {} }

pub fn Cursors.open(edit self, name: Name, take sheet: Sheet, is_about_draft: Bool = false) {
  if @by_name.has(name) { fail Rejection.cursor_exists }
  if @by_name.size >= max_cursors { fail Rejection.too_many_cursors }
  held = @by_name.map((_, cursor) => cursor.rows.size).sum()
  if held + sheet.rows.size > max_rows { fail Rejection.too_many_rows }
  @by_name[name] = Cursor { rows: take sheet.rows, is_about_draft }
}

pub fn Cursors.fetch(edit self, name: Name, count: Size) -> Page {
  edit cursor = @by_name.get(name) else fail Rejection.no_cursor
  rows = copy cursor.rows[cursor.position..].first_items(count)
  cursor.position += rows.size
  Page { rows, left: cursor.rows.size - cursor.position }
}

pub fn Cursors.close(edit self, name: Name) {
  if @by_name.swap_remove(name) is none { fail Rejection.no_cursor }
}

pub fn Cursors.close_those_about_draft(edit self) {
  @by_name.retain((_, cursor) => not cursor.is_about_draft)
}
