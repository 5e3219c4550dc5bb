// The first screen: a chart of which sizes are ready, in every pattern that this person can see.
import fields
import icons { Icon }
import router
import extra/data_table { DataTable, FilterOption, Query }
import widgets/relative_time { RelativeTime }
import ../../share/status { Stage, Status }
import ../../src/account
import ../../src/chart { ChartRow }
import ../../src/sample
import ./layout { Shell }
import ./size_tiles { StatusBadge, StatusIcon }

// The search, the filters, the box and the order are in the address, so Back returns to the same
// rows.
view ChartScreen(
  edit search: Text = "",
  edit filter: Text = "",
  edit sort: Text = "",
  edit page: Int = 1,
  edit page_size: Int = 25,
  edit show_disabled: Bool = false,
) at "/" in Shell {
  live rows = await Server.chart.rows(@show_disabled)
  live role = await Server.account.my_role()
  live query = Query {
    search: @search,
    filter: @filter,
    sort: @sort,
    page: @page,
    page_size: @page_size,
  }

  <title>"Readiness chart"</title>
  <header>
    <hgroup>
      <h1>"Readiness chart"</h1><p>"A pattern is ready when every size is approved."</p>
    </hgroup>
    <a class="button primary" href="/new"><Icon name={icons.plus}/>"New pattern"</a>
  </header>
  if @role is not :designer {
    <label>
      <input type="checkbox" checked={edit @show_disabled}/>
      "Show disabled designers' patterns"
    </label>
  }
  if @rows.is_empty() {
    <NoPatterns/>
  } else {
    <Chart
      rows={@rows}
      query={@query}
      on.query={(@search, @filter, @sort, @page, @page_size) = value.parts()}
    />
  }
}

view NoPatterns() {
  action add_sample() {
    skip if running

    id = await Server.sample.add()
    router.push("/patterns/{id}")
  }

  <div class="empty">
    <Icon name={icons.spool}/>
    <h2>"Nothing on the needles yet"</h2>
    <p>
      "Start a pattern of your own, or see how the checking works on a hat with one wrong number."
    </p>
    <button on.click={add_sample()}>"Try a sample"</button>
  </div>
}

pub data Listed { row: ChartRow }

pub Listed is fields.Fields

view Chart(rows: List<ChartRow>, query: Query, on.query: Query) {
  live stages = Stage.all.map(stage => FilterOption { value: stage.name, label: stage.label })
  live columns = [
    data_table.column("row.title", "Pattern", cell_class: "wrap", also_shows: ["row.designer"]),
    data_table.column("row.issue", "Issue", filter: true),
    data_table.column("sizes", "Sizes", cell_class: "wrap sizes-cell", has_data: false),
    data_table.column("row.stage", "Stage", options: @stages, searchable: false),
    data_table.column("row.edited_at", "Edited", cell_class: "wide-only", searchable: false),
  ]

  live listed = rows.map(row => Listed { row })
  live table = data_table.table(
    @listed,
    it => it.row.id,
    @columns,
    query,
    default_sort: "row.stage,row.title",
    on.query: on.query(value),
  )

  <Figures rows={@table.matching_rows().map(it => it.row)}/>
  <DataTable table={@table} label="Patterns" class="chart">
    view cell(it, field) { <ChartCell row={it.row} field={field}/> }
  </DataTable>
  <div class="row legend" aria-label="Key to the chart" role="group">
    for status in Status.all { <StatusBadge status={status}/> }
  </div>
}

// These follow the filters, so choosing an issue says how near that issue is to going to press.
view Figures(rows: List<ChartRow>) {
  live sent = rows.filter(row => row.stage is not :draft)
  live statuses = @sent.flat_map(row => row.sizes.map(size => size.status))

  <dl class="stats">
    <div>
      <dt>"Sent patterns ready"</dt>
      <dd>"{@sent.count(row => row.stage is :ready)} of {@sent.size}"</dd>
    </div>
    <div>
      <dt>"Their sizes approved"</dt>
      <dd>"{@statuses.count(status => status is :approved)} of {@statuses.size}"</dd>
    </div>
    <div>
      <dt>"Sizes to review"</dt><dd>"{@statuses.count(status => status.needs_editor())}"</dd>
    </div>
    <div>
      <dt>"Sizes to correct"</dt>
      <dd>"{@statuses.count(status => status is :returned | :miscounted | :empty)}"</dd>
    </div>
  </dl>
}

view ChartCell(row: ChartRow, field: Str) {
  match field {
    "row.title" => <div>
      <a class="pattern-link" href="/patterns/{row.id}">{row.title}</a>
      <small class="muted">{row.designer}</small>
    </div>
    "row.issue" => "{row.issue}"
    "row.stage" => <span class="status stage {row.stage.tone}">{row.stage.label}</span>
    "row.edited_at" => <RelativeTime at={row.edited_at} is_past={true} class="muted"/>
    else => <div class="swatches">
      for size in row.sizes {
        <a
          class="badge swatch {size.status.tone}"
          href="/patterns/{row.id}/sizes/{size.id}"
          aria-label="{row.title}, size {size.name}: {size.status.label}"
          data-tip={size.status.label}
        >
          <StatusIcon status={size.status}/>
          {size.name}
        </a>
      }
    </div>
  }
}
