// Reads a CSV file that people edit, and whose rows each name an employee. It refuses any file in
// which a row or a column could be lost without anyone noticing.
import csv
import unicode

const employee_column = "employee"

// Calls `add` with each row that isn't blank, after its line's number and its employee's id. The
// file needs a column for each field of T, except for those that are optional.
pub fn each_row<T: csv.Csv + Owned, E>(
  text: Str,
  optional_columns: [Str] = [],
  add: fn(Int, Str, take T) fails E,
) {
  separator = find_separator(text)
  var reader = csv.named_reader(text, separator)
  check_quotes(reader.names, separator, 1)
  reader.rename_columns(name => trim_spaces(name))
  check_header(reader, csv.column_names<T>(), optional_columns)

  employee_at = reader.names.find(employee_column) else panic("every kind of row has an employee")
  options = csv.RecordOptions { allow_missing: optional_columns, trim_cells: true }
  while reader.next() {
    if reader.row.all(cell => cell.is_empty()) { continue }
    check_quotes(reader.row, separator, reader.line)
    row = reader.decode<T>(options)
    add(reader.line, trim_spaces(reader.row[employee_at]), row)
  }
}

fn check_header(reader: csv.Reader, all_columns: [Text], optional_columns: [Str]) {
  // An export that failed may be empty, and mustn't be taken to mean that nobody was away.
  columns = all_columns.filter(name => not optional_columns.has(name))
  if not columns.all(name => reader.names.has(name)) { fail BadHeader { columns } }

  // An optional column mustn't pass for an extra one, which is ignored.
  for heading in reader.names {
    if optional_columns.has(heading.lower_ascii()) and not optional_columns.has(heading) {
      fail CapitalsInHeading { line: reader.line, heading }
    }
  }
}

// Removes what Python's `strip` does in schedules.csv: Unicode's spaces, and four control
// characters.
fn trim_spaces(cell: Str) -> Str {
  unicode.trim_where(cell, c => c.is_space() or c is '\u{1c}'..='\u{1f}')
}

pub data BadHeader { columns: List<Text> }

pub BadHeader is Shown {
  fn text(self) -> Text { "line 1: expected the columns {@columns.join(", ")}" }
}

pub data CapitalsInHeading { line: Int, heading: Text }

pub CapitalsInHeading is Shown {
  fn text(self) -> Text {
    "line {@line}: the heading {@heading} has capitals, so write {@heading.lower_ascii()}"
  }
}

pub data SwallowedRows { line: Int }

pub SwallowedRows is Shown {
  fn text(self) -> Text {
    "line {@line}: a quoted cell seems to hold other rows, so keep it on one line"
  }
}

// Two stray quotes are valid CSV, and make one cell of all the rows between them.
fn check_quotes(cells: [Text], separator: csv.Separator, line: Int) {
  if cells.any(cell => cell.has('\n') and cell.has(separator)) { fail SwallowedRows { line } }
}

const separators: [csv.Separator; 4] = [',', ';', '\t', '|']

// The separator is the one that gives the header its column of employees.
fn find_separator(text: Str) -> csv.Separator {
  for separator in separators {
    var reader = csv.reader(text, separator)
    has_header = reader.next() catch _ { false }
    if has_header and reader.row.any(name => trim_spaces(name) == employee_column) {
      return separator
    }
  }

  ','  // The header is wrong, and reading it will say how.
}
