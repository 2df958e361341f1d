// The whole year as a table.
import fields
import extra/data_table
import ../amounts { kwh, number, pounds, signed_number }
import ../calendar { Month }
import ../household { Household }
import ../meter
import ../state
import ../tariff { Pence }

// `unbilled` is what has been used and not yet billed, since the year began.
data Row { month: Month, reading: Text, used: Int, billed: Int, unbilled: Int, total: Pence }
pub Row is fields.Fields

fn rows_of(home: Household) -> List<Row> {
  var rows = List<Row>(), unbilled = 0
  for bill in home.bills() {
    (month, used, billed) = (bill.month, home.used[bill.month], bill.units())
    unbilled += used - billed
    reading = bill.settlement.map(settlement => meter.digits(settlement.reading)) else "missed"
    rows.push(Row { month, reading, used, billed, unbilled, total: bill.total(home.prices) })
  }

  rows
}

pub view Ledger() {
  live rows = rows_of(state.home)
  live columns = [
    data_table.column("month", "Month"),
    data_table.column("reading", "Reading", sortable: false, numeric: true),
    data_table.column("used", "kWh used"),
    data_table.column("billed", "kWh billed"),
    data_table.column("unbilled", "Unbilled so far"),
    data_table.column("total", "Bill"),
  ]
  live table = data_table.table(@rows, row => "{row.month}", @columns, default_sort: "month")

  <section id="ledger" class="sheet">
    <h2>"Every unit, accounted for"</h2>
    <p class="intro">
      "Over the year the household used {kwh(@rows.sum(row => row.used))}, "
      "and was billed {pounds(@rows.sum(row => row.total))} for {kwh(@rows.sum(row => row.billed))}."
    </p>
    <data_table.Table table={@table} label="The year's bills" cards={false}>
      view cell(row, field) {
        match field {
          "month" => "{calendar.short_name(row.month)}"
          "used" => "{number(row.used)}"
          "billed" => "{number(row.billed)}"
          "unbilled" => <span class.behind={row.unbilled > 0} class.ahead={row.unbilled < 0}>
            {signed_number(row.unbilled)}
          </span>
          "total" => "{pounds(row.total)}"
          else => "{@table.cell_text(row, field)}"
        }
      }
    </data_table.Table>
  </section>
}
