// What doctors and managers have done to the weeks.
import extra/data_table { DataTable }
import ../../src/history
import ./layout { Shell }

view HistoryScreen() at "/history" in Shell {
  live happenings = await Server.history.recent()
  live columns = [
    data_table.column("doctor", "Doctor", filter: true, cell_class: "wrap"),
    data_table.column("what", "What", filter: true),
    data_table.column("weeks", "Weeks", sortable: false, cell_class: "wrap"),
    data_table.column("at", "When"),
  ]
  live table = data_table.table(@happenings, happening => happening.id, @columns)

  <title>"History"</title>
  <main class="flow">
    <header>
      <hgroup>
        <h1>"History"</h1>
        <p>
          "The weeks that have been reserved, covered, given back, released or missed, newest first."
        </p>
      </hgroup>
    </header>
    <DataTable table={@table} label="History" empty="Nobody has reserved a week yet."/>
  </main>
}
