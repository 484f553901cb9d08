// An order, as a table or as CSV, with a row for each employee.
import csv
import time
import unicode
import ./account { count_given_back }
import ./ledger { Line, Order }

// A line's numbers, where earned + given_back - taken_back - carried_in = vouchers - carried_out -
// settled.
pub data Tally {
  earned: Int,
  given_back: Int,
  taken_back: Int,
  carried_in: Int,
  vouchers: Int,
  carried_out: Int,
  settled: Int,
}

pub fn Tally.new(line: Line, month: time.YearMonth) -> Tally {
  settlement = line.settlement
  Tally {
    earned: line.earned(month).size,
    given_back: count_given_back(settlement.changes, month),
    taken_back: line.corrections(month).count(day => not day.outcome.earns),
    carried_in: settlement.carried_in,
    vouchers: settlement.vouchers,
    carried_out: settlement.carried_out,
    settled: settlement.settled,
  }
}

// The columns of an order, from left to right.
table Column  | heading: Str {
  earned      | "Earned"
  given_back  | "Given back"
  taken_back  | "Taken back"
  carried_in  | "Carried in"
  vouchers    | "Order"
  carried_out | "Carried out"
  settled     | "Settled"
}

fn Tally.get(self, column: Column) -> Int {
  match column {
    :earned => @earned
    :given_back => @given_back
    :taken_back => @taken_back
    :carried_in => @carried_in
    :vouchers => @vouchers
    :carried_out => @carried_out
    :settled => @settled
  }
}

pub fn month_name(month: time.YearMonth) -> Text {
  "{time.month_names[month.month - 1]} {month.year}"
}

// A row of a table of employees.
pub data Row { employee: Text, name: Text, cells: List<Text> }

pub fn format_table(number_headings: [Str], rows: [Row], totals: [Text]) -> Text {
  var cells: List<List<Text>> = [["Employee", "Name"]]
  for heading in number_headings { cells[0].push(heading) }
  for row in rows { cells.push([row.employee, row.name] + row.cells) }
  cells.push(["Total", ""] + totals)

  var alignments: List<unicode.Align> = [:left, :left]
  alignments.grow_by(number_headings.size, :right)
  unicode.format_table(cells, alignments)
}

// There's no row of totals, which an import could take for an employee.
pub fn format_csv(month: time.YearMonth, number_headings: [Str], rows: [Row]) -> Text {
  var writer = csv.Writer.for_programs(',', line_ending: :lf)
  columns = number_headings.map(heading => heading.lower_ascii().replace(" ", "_"))
  writer.write_row(["month", "employee", "name"] + columns)
  for row in rows {
    writer.write_row(["{month}", row.employee, row.name] + row.cells)
  }

  writer.take_text()
}

// An order with no price can't settle anything.
fn columns_of(order: Order) -> List<Column> {
  Column.all.filter(column => column != :settled or order.price is not none)
}

fn tallies_of(order: Order) -> List<Tally> { order.lines.map(line => Tally(line, order.month)) }

fn rows(order: Order, tallies: [Tally], columns: [Column]) -> List<Row> {
  List.filled_by(tallies.size, i => Row {
    employee: order.lines[i].employee,
    name: order.lines[i].name,
    cells: columns.map(column => "{tallies[i].get(column)}"),
  })
}

pub fn as_table(order: Order) -> Text {
  (columns, tallies) = (columns_of(order), tallies_of(order))
  headings = columns.map(column => column.heading)
  totals = columns.map(column => "{tallies.sum(tally => tally.get(column))}")
  title = "Meal vouchers for {month_name(order.month)}"
  "{title}\n\n{format_table(headings, rows(order, tallies, columns), totals)}"
}

pub fn as_csv(order: Order) -> Text {
  columns = columns_of(order)
  headings = columns.map(column => column.heading)
  format_csv(order.month, headings, rows(order, tallies_of(order), columns))
}
