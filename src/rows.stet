// Reads the rows of a CSV file that has a column of routes.
import csv
import system

// `line` is none for a mistake in the file as a whole.
pub data InvalidInput { line: Int?, message: Text }

// A row below the header: its route, and its cell in one other column.
pub spec data Entry { route: List<u8>, cell: List<u8> }

// The rows of a file, by the csv package's own definition of a table.
pub spec fn entries(text: [u8], column: [u8]) -> [Entry] {
  table = csv.table_of(csv.without_bom(text, true), ',')
  header = table.first() else return []
  route_at = header.find_where(name => name.trim() == "route") else return []
  cell_at = header.find_where(name => name.trim() == column) else return []
  table[1..].map(row => entry_of(row, route_at, cell_at))
}

// Whether the header has exactly one column of this name.
pub spec fn has_one_column(text: [u8], column: [u8]) -> Bool {
  header = csv.table_of(csv.without_bom(text, true), ',').first() else return false
  header.count(name => name.trim() == column) == 1
}

// Whether the file is valid CSV, with a header that has one route and one `column`, and a cell for
// each heading in every row.
pub spec fn has_columns(text: [u8], column: [u8]) -> Bool {
  body = csv.without_bom(text, true)
  table = csv.table_of(body, ',')
  csv.is_table(body, ',', system.no_limit)
    and has_one_column(text, "route")
    and has_one_column(text, column)
    and every row in table { row.size == table[0].size }
}

spec fn entry_of(row: [List<u8>], route_at: Int, cell_at: Int) -> Entry {
  Entry { route: (row.get(route_at) else []).trim(), cell: (row.get(cell_at) else []).trim() }
}

// Goes through a file's rows, and gives each one's route and its cell in one other column, without
// surrounding spaces.
pub type Rows { reader: csv.Reader, width: Int, route_at: Int, cell_at: Int }
  claim @reader.separator_byte() == ',' and not @reader.is_exact()
  claim @reader.names.size == 0 and @reader.max_cells == system.no_limit
  claim 0 <= @route_at < @width and 0 <= @cell_at < @width

pub spec fn Rows.current(self) -> Entry {
  entry_of(@reader.row.map(cell => cell.bytes), @route_at, @cell_at)
}

pub spec fn Rows.remaining(self) -> [Entry] {
  csv.table_of(@reader.remaining(), ',').map(row => entry_of(row, @route_at, @cell_at))
}

pub spec fn Rows.is_rest_valid(self) -> Bool {
  not @reader.has_failed()
    and csv.is_table(@reader.remaining(), ',', @reader.max_cells)
    and every row in csv.table_of(@reader.remaining(), ',') { row.size == @width }
}

pub spec fn Rows.bytes_left(self) -> Int { @reader.remaining().size }

pub spec fn Rows.has_row(self) -> Bool { @reader.row.size == @width }

pub fn Rows.new(text: Str, column: Str) -> Rows {
  claim if succeeds { result.remaining() == entries(text, column) }
  claim if succeeds {
    has_one_column(text, "route") and has_one_column(text, column)
  }

  claim if has_columns(text, column) { succeeds and result.is_rest_valid() }

  // A `named_reader` would refuse a repeated name, even for columns that aren't used.
  var reader = csv.reader(text, ',')
  _ = reader.next() catch e { fail invalid_csv(e) }
  prove (csv.table_of(csv.without_bom(text, true), ',').first() else [])
    == reader.row.map(name => name.bytes)
  route_at = find_column(reader.row, "route")
  cell_at = find_column(reader.row, column)
  width = reader.row.size
  Rows { reader, width, route_at, cell_at }
}

// Moves to the next row, and returns false if there's none.
pub fn Rows.next(edit self) -> Bool {
  claim if succeeds and result {
    @has_row() and (old self).remaining() == [@current()] + @remaining()
  }

  claim if succeeds and not result { (old self).remaining().size == 0 }
  claim if succeeds and result { @bytes_left() < (old self).bytes_left() }
  claim if (old self).is_rest_valid() { succeeds and @is_rest_valid() }

  has_moved = @reader.next() catch e { fail invalid_csv(e) }
  if has_moved and @reader.row.size != @width {
    fail @mistake("a row has a different number of cells than the header")
  }

  has_moved
}

// Returns the current row's route and its other cell.
pub fn Rows.cells(self) -> (Str, Str) {
  proved require @has_row()
  claim fails == (@current().route.size == 0)
  claim if succeeds { result.0 == @current().route and result.1 == @current().cell }

  route = @reader.row[@route_at].trim()
  if route.is_empty() { fail @mistake("the route is blank") }
  (route, @reader.row[@cell_at].trim())
}

pub fn Rows.mistake(self, message: Str) -> InvalidInput {
  InvalidInput { line: @reader.line, message }
}

fn invalid_csv(error: csv.ParseError) -> InvalidInput {
  InvalidInput { line: error.line, message: "{error.kind.message()}" }
}

fn find_column(header: [Text], column: Str) -> Int {
  claim succeeds == (header.map(name => name.bytes).count(name => name.trim() == column) == 1)

  if header.count(name => name.trim() == column) > 1 {
    fail InvalidInput { line: none, message: "the header has more than one \"{column}\" column" }
  }

  header.find_where(name => name.trim() == column)
    else fail InvalidInput { line: none, message: "the header has no \"{column}\" column" }
}
