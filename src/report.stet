// An order, as a table or as CSV, with a row for each employee.
import csv
import time
import unicode
import ./ledger { Line, Order }

// Earned + given back - taken back - carried in = order - carried out - settled.
const headings = ["Earned", "Given back", "Taken back", "Carried in", "Order", "Carried out"]

pub fn numbers(line: Line, month: time.YearMonth) -> [Int; 6] {
  corrections = line.corrections(month)
  [
    line.earned(month).size,
    corrections.count(day => day.outcome.earns),
    corrections.count(day => not day.outcome.earns),
    line.settlement.carried_in,
    line.settlement.vouchers,
    line.settlement.carried_out,
  ]
}

pub fn month_name(month: time.YearMonth) -> Text {
  "{time.month_names[month.month - 1]} {month.year}"
}

// A row of a table of employees.
pub data Row { employee: Text, name: Text, numbers: List<Int> }

pub data TextRow { employee: Text, name: Text, cells: List<Text> }

fn Row.as_text(self) -> TextRow {
  TextRow { employee: @employee, name: @name, cells: @numbers.map(number => "{number}") }
}

pub fn table_with_totals(number_headings: [Str], rows: [Row]) -> Text {
  totals = List.filled_by(number_headings.size, column => "{rows.sum(row => row.numbers[column])}")
  format_table(number_headings, rows.map(row => row.as_text()), totals)
}

pub fn format_table(number_headings: [Str], rows: [TextRow], totals: [Text]) -> Text {
  var cells: List<List<Text>> = [["Employee", "Name"]]
  for heading in number_headings { cells[0].push(heading) }
  for row in rows { cells.push([row.employee, row.name] + row.cells) }
  cells.push(["Total", ""] + totals)

  var alignments: List<unicode.Align> = [:left, :left]
  alignments.grow_by(number_headings.size, :right)
  unicode.format_table(cells, alignments)
}

// There's no row of totals, which an import could take for an employee.
pub fn format_csv(month: time.YearMonth, number_headings: [Str], rows: [TextRow]) -> Text {
  var writer = csv.Writer.for_programs(',', line_ending: :lf)
  columns = number_headings.map(heading => heading.lower_ascii().replace(" ", "_"))
  writer.write_row(["month", "employee", "name"] + columns)
  for row in rows {
    writer.write_row(["{month}", row.employee, row.name] + row.cells)
  }

  writer.take_text()
}

fn headings_of(order: Order) -> List<Str> {
  if order.price is none { copy headings[..] } else { headings[..] + ["Settled"] }
}

fn rows(order: Order) -> List<Row> {
  order.lines.map(line => {
    var shown = copy numbers(line, order.month)[..]
    if order.price is not none { shown.push(line.settlement.settled) }
    Row { employee: line.employee, name: line.name, numbers: shown }
  })
}

pub fn as_table(order: Order) -> Text {
  title = "Meal vouchers for {month_name(order.month)}"
  "{title}\n\n{table_with_totals(headings_of(order), rows(order))}"
}

pub fn as_csv(order: Order) -> Text {
  format_csv(order.month, headings_of(order), rows(order).map(row => row.as_text()))
}
