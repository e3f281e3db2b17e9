// Every briefing, with the latest dive first.
import fields
import locale
import time
import extra/data_table
import /src/account
import /src/briefings
import ./layout { Shell }
import ./parts { dive_label }

pub data Row { id: Text, site: Text, date: time.Date, light: Text, author: Text }

pub Row is fields.Fields

view BriefingsScreen() at "/briefings" in Shell {
  live me = await Server.account.profile()
  live saved = await Server.briefings.list()
  live rows = @saved.map(it => Row {
    id: it.id,
    site: it.dive.site,
    date: it.dive.date,
    light: dive_label(it.dive.light),
    author: it.author,
  })

  live columns = [
    data_table.column("site", "Site"),
    data_table.column("date", "Date"),
    data_table.column("light", "Light", filter: true),
    data_table.column("author", "Guide", filter: true),
  ]
  live table = data_table.table(@rows, row => row.id, @columns, default_sort: "-date,-light")

  <title>"Briefings"</title>
  <header>
    <hgroup><h1>"Briefings"</h1><p>"The signals to learn before each dive."</p></hgroup>
    if @me.is_guide {
      <a class="button primary" href="/briefings/new">"New briefing"</a>
    }
  </header>
  <data_table.DataTable table={@table} label="Briefings" empty="There are no briefings yet.">
    view cell(row, field) {
      match field {
        "site" => <a class="row-link" href="/briefings/{row.id}">{row.site}</a>
        "date" => "{locale.date(row.date)}"
        else => "{@table.cell_text(row, field)}"
      }
    }
  </data_table.DataTable>
}
