// The almanac, as a table whose rows open their sagas.
import fields
import extra/data_table
import ../honors
import ../rules/calendar

data Row { morning: Int, weather: Text, name: Text, crumbs: Int, spare: Int, trail: Text }
Row is fields.Fields

pub view Records() {
  live rows = honors.records.by_morning().map(entry => Row {
    morning: entry.morning,
    weather: calendar.weather(entry.morning).label,
    name: entry.name.title,
    crumbs: entry.crumbs,
    spare: entry.spare,
    trail: entry.trail,
  })

  live columns = [
    data_table.column("morning", "Morning"),
    data_table.column("weather", "Weather"),
    data_table.column("name", "Name"),
    data_table.column("crumbs", "Crumbs", numeric: true),
    data_table.column("spare", "To spare", numeric: true),
  ]

  live table = data_table.table(@rows, row => row.trail, @columns, default_sort: "morning")

  <section class="almanac">
    <h3>"The almanac"</h3>
    if @rows.is_empty() {
      <p class="blank">"Each morning's best homecoming will be written here."</p>
    } else {
      <data_table.Table table={@table} label="The almanac">
        view cell(row, field) {
          match field {
            "morning" => <a class="row-link" href="?saga={row.trail}">"Morning {row.morning}"</a>
            "spare" => "{row.spare} s"
            else => "{@table.cell_text(row, field)}"
          }
        }
      </data_table.Table>
      if @rows.size > data_table.Query {}.page_size { <data_table.Footer table={@table}/> }
    }
  </section>
}
