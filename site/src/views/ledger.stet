// The whole year as a table.
import fields
import extra/data_table
import ../amounts { kwh, number, pounds, signed_number }
import ../calendar { Month }
import ../household { Household }
import ../meter
import ../payments { Payment }
import ../state
import ../tariff { Pence }

// `unbilled` is what has been used and not yet billed, since the year began.
data Row {
  month: Month,
  reading: Text,
  used: Int,
  billed: Int,
  unbilled: Int,
  to_pay: Pence,
  owed: Pence,
}

pub Row is fields.Fields

fn rows_of(home: Household) -> List<Row> {
  year = home.payments()
  var rows = List<Row>(), unbilled = 0
  for bill in home.bills() {
    (month, used, billed) = (bill.month, home.used[bill.month], bill.units())
    unbilled += used - billed
    reading = bill.settlement.map(settlement => meter.digits(settlement.reading)) else "missed"
    (to_pay, owed) = (year[month].to_pay(), year[month].still_owed())
    rows.push(Row { month, reading, used, billed, unbilled, to_pay, owed })
  }

  rows
}

pub view Ledger() {
  live rows = rows_of(state.home)
  live standing = state.bills.sum(bill => bill.standing_charge(state.home.prices))
  live is_any_put_off = state.payments.any(payment => payment.put_off > 0)
  live columns = [
    data_table.column("month", "Month"),
    data_table.column("reading", "Reading", sortable: false, numeric: true),
    data_table.column("used", "kWh used"),
    data_table.column("billed", "kWh billed"),
    data_table.column("unbilled", "Unbilled so far"),
    data_table.column("to_pay", "Bill"),
    data_table.column("owed", "Still owed", hidden: not @is_any_put_off),
  ]
  live table = data_table.table(@rows, row => "{row.month}", @columns, default_sort: "month")

  <section id="ledger" class="sheet" class.is-crowded={@is_any_put_off}>
    <h2>"Every unit, accounted for"</h2>
    <p class="intro">
      "Over the year the household used {kwh(@rows.sum(row => row.used))}, "
      "and was billed {pounds(state.payments.sum(it => it.charges))} for {kwh(@rows.sum(row => row.billed))}"
      if @standing > 0 { ", of which {pounds(@standing)} is standing charge. " } else { ". " }
      {account_for(state.payments)}
    </p>
    <data_table.Table table={@table} label="The year's bills" cards={false}>
      view cell(row, field) {
        match field {
          "month" => "{calendar.short_name(row.month)}"
          "used" => "{number(row.used)}"
          "billed" => "{number(row.billed)}"
          "unbilled" => <span class.behind={row.unbilled > 0} class.ahead={row.unbilled < 0}>
            {signed_number(row.unbilled)}
          </span>
          "to_pay" => "{pounds(row.to_pay)}"
          "owed" => "{pounds(row.owed)}"
          else => "{@table.cell_text(row, field)}"
        }
      }
    </data_table.Table>
  </section>
}

fn account_for(year: [Payment]) -> Text {
  asked = year.sum(payment => payment.to_pay())
  written_off = year.sum(payment => payment.written_off)
  owed = year[year.size - 1].still_owed()
  "Of those charges, {or_nothing(asked)} is asked for, {or_nothing(written_off)} is written off, and {or_nothing(owed)} is still owed."
}

fn or_nothing(amount: Pence) -> Text {
  if amount == 0 { "nothing" } else { pounds(amount) }
}
