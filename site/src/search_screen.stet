// Every job, finished or not, to search and sort.
import locale
import extra/data_table { FilterOption, Query }
import ../../share/lagos
import ../../share/stage { Stage }
import ../../src/job_search
import ./labels { StageBadge }
import ./shell { Shell }

fn query_of(search: Str, filter: Str, sort: Str, page: Int, page_size: Int) -> Query {
  Query { search, filter, sort, page, page_size }
}

view SearchScreen(
  edit search: Text = "",
  edit filter: Text = "",
  edit sort: Text = "",
  edit page: Int = 1,
  edit page_size: Int = 25,
) at "/jobs" in Shell {
  // An awaited query can use only the screen's parameters, so `found` can't be given `query`.
  live found = await Server.job_search.find(query_of(@search, @filter, @sort, @page, @page_size))
  live query = query_of(@search, @filter, @sort, @page, @page_size)
  live stages = Stage.all.map(stage => FilterOption { value: stage.name, label: stage.label })
  live columns = [
    data_table.column("customer", "Customer"),
    data_table.column("number", "Job"),
    data_table.column("stage", "Stage", options: @stages, cell_class: "card-top"),
    data_table.column("area", "Area"),
    data_table.column("address", "Address", sortable: false, cell_class: "wide-only"),
    data_table.column("wasted_trips", "Wasted trips"),
    data_table.column("booked_at", "Booked"),
  ]
  live table = data_table.table(
    @found.rows,
    row => "{row.number}",
    @columns,
    @query,
    default_sort: "-number",
    server_total: @found.total,
    is_loading: @found.query != @query,
    on.query: (@search, @filter, @sort, @page, @page_size) = value.parts(),
  )

  <title>"All jobs"</title>
  <main class="flow">
    <hgroup>
      <h1>"All jobs"</h1>
      <p>"Find one by its number, or by the customer's name, phone or address."</p>
    </hgroup>
    <data_table.DataTable table={@table} label="All jobs" empty="No job has been booked yet.">
      view cell(row, field) {
        match field {
          "customer" => <a class="row-link" href="/jobs/{row.number}">{row.customer}</a>
          "number" => "{row.number}"
          "stage" => <StageBadge stage={row.stage}/>
          "booked_at" => "{locale.date_time(row.booked_at, zone: lagos.zone)}"
          else => "{@table.cell_text(row, field)}"
        }
      }
    </data_table.DataTable>
  </main>
}
