// The basket's cost from day to day, as a chart and as a table for anyone who can't point at it.
import fields
import locale
import time { Date }
import extra/data_table
import ../parts/chart { Chart, Point, Series }
import ../parts/words
import ../rules/basket { Basket, Cents }

data Row { day: Date, usual: Cents, with_sales: Cents }
pub Row is fields.Fields

const usual_name = "At usual prices"
const sales_name = "With sales and offers"

fn series(name: Str, rows: [Row], cost_in: fn(Row) -> Cents) -> Series {
  points = rows.map(row => {
    (day, cost) = (row.day, cost_in(row))
    tip = "{name}: {words.cents(cost)}, {locale.date(day)}"
    Point { day, value: F64(cost) / 100.0, tip, mark: if rows.size == 1 { :dot } else { :hidden } }
  })

  Series { name, points }
}

pub view CostChart(usual: Basket, days: List<Date>) {
  live rows =
    days.map(day => Row { day, usual: usual.usual_cost(day), with_sales: usual.sale_cost(day) })
  live lines: List<Series> = [
    series(usual_name, @rows, row => row.usual),
    series(sales_name, @rows, row => row.with_sales),
  ]
  live columns = [
    data_table.column("day", "Date"),
    data_table.column("usual", usual_name, numeric: true),
    data_table.column("with_sales", sales_name, numeric: true),
  ]
  live table = data_table.table(@rows, row => "{row.day}", @columns, default_sort: "-day")

  <Chart label="The basket's cost over time" lines={@lines}/>
  <details>
    <summary>"Show the figures"</summary>
    <data_table.Table table={@table} label="The basket's cost by date">
      view cell(row, field) {
        match field {
          "day" => "{locale.date(row.day)}"
          "usual" => "{words.cents(row.usual)}"
          else => "{words.cents(row.with_sales)}"
        }
      }
    </data_table.Table>
    <data_table.Footer table={@table}/>
  </details>
}
