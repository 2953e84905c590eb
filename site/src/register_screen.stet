// The first screen. The staff get the whole register, and a landowner gets their own gates.
import fields
import icons { Icon }
import locale
import extra/data_table
import extra/data_table { DataTable, Query }
import ../../src/account
import ../../src/register { ListedGate }
import ../../src/rows { Milepost }
import ./layout { Shell }
import ./own_gates { OwnGates }
import ./pipeline_strip { PipelineStrip }
import ./status { StatusBadges, conditions }

view RegisterScreen(
  edit search: Text = "",
  edit filter: Text = "",
  edit sort: Text = "",
  edit page: Int = 1,
  edit page_size: Int = 25,
) at "/" in Shell {
  live gates = await Server.register.list()
  live in_use = @gates.filter(gate => not gate.is_retired)
  live me = await Server.account.me()

  <title>"Gates"</title>
  <main class="flow">
    if @me.is_staff {
      <header>
        <h1>"Gates along the line"</h1>
        <a class="button primary" href="/new-gate"><Icon name={icons.plus}/>"Register a gate"</a>
      </header>
      if @gates.is_empty() {
        <GettingStarted/>
      } else {
        <Totals gates={@in_use}/>
        <PipelineStrip gates={@in_use}/>
        <GateTable
          gates={@gates}
          query={Query {
            search: @search,
            filter: @filter,
            sort: @sort,
            page: @page,
            page_size: @page_size,
          }}
          on.query={(@search, @filter, @sort, @page, @page_size) = value.parts()}
        />
      }
    } else {
      <OwnGates gates={@gates}/>
    }
  </main>
}

view GettingStarted() {
  <div class="empty">
    <Icon name={icons.fence}/>
    <p>"No gates have been registered yet."</p>
    <p>
      "Add the " <a href="/companies">"companies"</a> " that hang padlocks, invite the "
      <a href="/people">"landowners and agents"</a> ", and then register each gate."
    </p>
  </div>
}

view Totals(gates: [ListedGate]) {
  locking_out = gates.count(gate => gate.reasons.has(:locked_out))
  in_order = gates.count(gate => gate.reasons.is_empty())

  <dl class="stats">
    <div><dt>"Gates in use"</dt><dd>{gates.size}</dd></div>
    <div><dt>"In order"</dt><dd>{in_order}</dd></div>
    <div><dt>"Need a visit"</dt><dd>{gates.size - in_order}</dd></div>
    <div><dt>"Lock someone out"</dt><dd class.danger={locking_out > 0}>{locking_out}</dd></div>
  </dl>
}

// What the table sorts, searches and filters by.
data Row {
  id: Text,
  name: Text,
  milepost: Milepost,
  landowner: Text,
  status: List<Text>,
  locked_out: Text,
  recorded_at: Moment?,
}

Row is fields.Fields

fn row_for(gate: ListedGate) -> Row {
  ListedGate { id, name, milepost, landowner, recorded_at, .. } = gate
  Row {
    id,
    name,
    milepost,
    landowner,
    status: conditions(gate),
    locked_out: gate.locked_out.join(" "),
    recorded_at,
  }
}

view GateTable(gates: [ListedGate], query: Query, on.query: Query) {
  live columns = [
    data_table.column("name", "Gate"),
    data_table.column("milepost", "Mile"),
    data_table.column("landowner", "Landowner"),
    data_table.column(
      "status",
      "Condition",
      sortable: false,
      filter: true,
      cell_class: "wrap",
      also_shows: ["locked_out"],
    ),
    data_table.column("recorded_at", "Last recorded", searchable: false),
  ]
  live by_id = Map.of(gates, gate => (gate.id, gate))
  live table = data_table.table(
    gates.map(row_for),
    row => row.id,
    @columns,
    query,
    default_sort: "milepost",
    on.query: on.query(value),
  )

  <DataTable table={@table} label="Gates">
    view cell(row, field) {
      match field {
        "name" => <a class="row-link" href="/gates/{row.id}">{row.name}</a>
        "status" => if @by_id.get(row.id) is some(gate) { <StatusBadges gate={gate}/> }
        "recorded_at" => if row.recorded_at is some(at) {
          "{locale.moment_date(at)}"
        } else {
          "Never"
        }
        else => "{@table.cell_text(row, field)}"
      }
    }
  </DataTable>
}
