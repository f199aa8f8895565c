// The call sheet's tables.
import fields
import icons { Icon }
import extra/data_table
import extra/data_table { Column, Query, column }
import ../rules/changes { tight_margin }
import ../rules/clock { in_words, stopwatch }
import ./report { CastRow, HandoverRow, TightRow }

// Every row is drawn, so that a printout has them all.
const one_page = Query { page_size: 100_000 }

pub view CastTable(rows: List<CastRow>) {
  var query = one_page
  live columns = [
    column("role", "Role", cell_class: "wrap"),
    column("actor", "Tonight", cell_class: "wrap"),
    column("scenes", "Scenes", sortable: false, cell_class: "wrap"),
  ]
  live table = data_table.table(rows, row => row.id, @columns, @query, on.query: @query = value)

  <data_table.Table
    table={@table}
    label="Tonight's casting"
    empty="No roles are left."
    cards={false}
    class="cast"
  >
    view cell(row, field) {
      match field {
        "role" => {
          "{row.role} " if row.is_split { <span class="badge">"Split"</span> }
        }
        "actor" if row.is_cover => {
          <b class="cover">{row.actor}</b> <span class="muted">" for {row.usually}"</span>
        }
        "scenes" if not row.read.is_empty() => {
          "{row.scenes} "
          <b class="reading"><Icon name={icons.book_open}/>"Reads {row.read} from the book"</b>
        }
        else => "{@table.cell_text(row, field)}"
      }
    }
  </data_table.Table>
}

pub view TightTable(rows: List<TightRow>) {
  <TimesTable
    rows={rows}
    id_of={row => row.id}
    times_of={row => (row.at, row.needs, row.has)}
    first_columns={[
      column("actor", "Who"),
      column("at", "Off at"),
      column("change", "Change", sortable: false, cell_class: "wrap"),
    ]}
    label="Tight changes"
    class="tight-changes"
    intro="These have less than {in_words(tight_margin)} to spare. Walk through any new ones before the half."
    if_empty="None. Every change has at least {in_words(tight_margin)} to spare."
    badge_field="change"
  >
    view badge(row) {
      if row.is_new { <span class="badge warning">"New"</span> }
    }
  </TimesTable>
}

pub view HandoverTable(rows: List<HandoverRow>) {
  <TimesTable
    rows={rows}
    id_of={row => row.id}
    times_of={row => (row.at, row.needs, row.has)}
    first_columns={[
      column("role", "Role", cell_class: "wrap"),
      column("from", "From"),
      column("to", "To"),
      column("at", "Free at"),
    ]}
    label="Handovers"
    class="handovers"
    intro="Each role has one costume, which wardrobe has to get to its next actor."
    if_empty="None. No costume changes hands."
    badge_field="role"
  >
    view badge(row) {
      if row.is_tight { <span class="badge warning">"Tight"</span> }
    }
  </TimesTable>
}

// A table of things to be done against the clock. Each row has the fields `at`, `needs` and `has`,
// which `times_of` gives in that order.
view TimesTable<T: fields.Fields + Owned + Copy>(
  rows: List<T>,
  id_of: fn(T) -> Text,
  times_of: fn(T) -> (Int, Int, Int),
  first_columns: List<Column>,
  label: Str,
  intro: Str,
  if_empty: Str,
  badge_field: Str,
  badge: view(T),
  ...div,
) {
  var query = one_page
  live columns = first_columns + [column("needs", "Needs"), column("has", "Has")]
  live table = data_table.table(rows, id_of, @columns, @query, on.query: @query = value)

  if rows.is_empty() {
    <p class="muted">{if_empty}</p>
  } else {
    <p class="muted">{intro}</p>
    <data_table.Table table={@table} label={label} ...>
      view cell(row, field) {
        (at, needs, has) = times_of(row)
        match field {
          "at" => "{stopwatch(at)}"
          "needs" => "{stopwatch(needs)}"
          "has" => <b>{stopwatch(has)}</b>
          _ if field == badge_field => { "{@table.cell_text(row, field)} " badge(row) }
          else => "{@table.cell_text(row, field)}"
        }
      }
    </data_table.Table>
  }
}
