// Reads the files that analysts load. Each row has a key, and replaces the stored row that has the
// same one, so it's safe to send a file again.
import csv { Csv }
import error
import json { Json }
import sql { Row }
import server/db { Tx }
import server/http
import ./refusal

// A file is one transaction, so it's saved whole or not at all.
pub const limits = http.Options { max_body: 8 << 20, cpu: 2s, time_limit: 2m }

pub data Loaded { loaded: Int }
pub Loaded is Json

// The CSV columns to skip, as in `?ignore=customer,salesperson`.
pub data SpareColumns { ignore: List<Text> = [] }
pub SpareColumns is http.Query

// The body is a CSV file with a header row if its content type says so, and otherwise a JSON array.
pub fn rows<T: Csv + Json + Owned>(
  request: http.Request,
  body: http.Body,
  spare: SpareColumns,
) -> List<T> {
  own = csv.column_names<T>()
  ignored: List<Text> = spare.ignore.flat_map(names => names.split(',').map(name => "{name}"))
  if ignored.first_where(name => own.has(name)) is some(name) {
    fail refusal.naming(
      error.bad_request(code: "own_column"),
      `the column "{name}" is part of this load, so it can't be ignored`,
      name,
    )
  }

  if request.media_type() != "text/csv" {
    return json.decode_strict<List<T>>(body.bytes) catch e {
      fail json.Error { ..e, from_request: true }
    }
  }

  text = body.bytes.utf8() else fail error.bad_request("the file isn't UTF-8")
  refuse_unread_columns(text, Set.of(own + ignored))
  csv.decode<T>(text, ',', csv.RecordOptions { trim_cells: true }) catch e {
    match e {
      csv.ParseError(malformed) => fail malformed.error()
      csv.RecordError(misfit) => fail misfit.error()
    }
  }
}

// What `trim_cells` takes off the ends of a cell or a column's name.
const padding = ascii_set(" \t")

// `csv.decode` would skip them without a word. The first column may have no name, since exports
// put row numbers there.
fn refuse_unread_columns(text: Str, known: Set<Text>) {
  var file = csv.reader(text, ',')
  _ = file.next() catch malformed { fail malformed.error() }
  var unnamed = Set<Int>()
  for at, cell in file.row {
    name = cell.trim_chars(padding)
    if name.is_empty() {
      if at > 0 { unnamed.add(at) }
    } else if not known.has(name) {
      fail refusal.naming(
        error.bad_request(code: "unknown_column"),
        `the column "{name}" is unknown, and isn't named in ?ignore=`,
        name,
      )
    }
  }

  if not unnamed.is_empty() { refuse_cells_in(unnamed, edit file) }
}

// `file` has just read its header. `csv.decode` refuses a row that can't be read here, so that
// includes one that's far too long to hold.
fn refuse_cells_in(unnamed: Set<Int>, edit file: csv.Reader) {
  file.max_cells = 2 * file.row.size
  while (file.next() catch _ { false }) {
    if any at, cell in file.row { unnamed.has(at) and cell.trim_chars(padding) != "" } {
      fail refusal.naming(
        error.bad_request(code: "unnamed_column"),
        `a column with no name has something in it, on line {name}`,
        "{file.line}",
      )
    }
  }
}

// Of two rows with one key, the second would silently replace the first.
pub fn refuse_repeats<T>(rows: [T], key_of: fn(T) -> Text) {
  var seen = Set<Text>()
  for row in rows {
    key = key_of(row)
    if seen.has(key) {
      fail refusal.naming(error.bad_request(code: "repeated"), `{name} is in the file twice`, key)
    }

    seen.add(key)
  }
}

// Whether the calls so far read `body` as a file, and wrote all of its rows to `Table` in the only
// insert that they made there.
pub spec fn is_written_whole<Table: sql.Named, T: Csv + Json + Owned + Row>(
  body: http.Body,
) -> Bool {
  Tx.insert_all<Table, sql.Everyone, T>.calls.size == 1 and any rows<T>(_, sent, _) returned file {
    identical(sent, body)
      and any Tx.insert_all<Table, sql.Everyone, T>(_, _, written, _) returned _ {
        identical(written, file)
      }
  }
}
