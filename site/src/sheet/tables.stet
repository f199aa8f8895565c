// The call sheet's tables.
import icons { Icon }
import extra/data_table
import extra/data_table { Query, column }
import ../rules/changes { tight_margin }
import ../rules/clock { in_words, stopwatch }
import ./report { CastRow, HandoverRow, TightRow }

// Every row is drawn, so that a printout has them all.
const one_page = Query { page_size: 100_000 }

pub view CastTable(rows: List<CastRow>) {
  var query = one_page
  live columns = [
    column("role", "Role", cell_class: "wrap"),
    column("actor", "Tonight", cell_class: "wrap"),
    column("scenes", "Scenes", sortable: false, cell_class: "wrap"),
  ]
  live table = data_table.table(rows, row => row.id, @columns, @query, on.query: @query = value)

  <data_table.Table
    table={@table}
    label="Tonight's casting"
    empty="No roles are left."
    cards={false}
    class="cast"
  >
    view cell(row, field) {
      match field {
        "role" => {
          "{row.role} " if row.is_split { <span class="badge">"Split"</span> }
        }
        "actor" if row.is_cover => {
          <b class="cover">{row.actor}</b> <span class="muted">" for {row.usually}"</span>
        }
        "scenes" if not row.read.is_empty() => {
          "{row.scenes} "
          <b class="reading"><Icon name={icons.book_open}/>"Reads {row.read} from the book"</b>
        }
        else => "{@table.cell_text(row, field)}"
      }
    }
  </data_table.Table>
}

pub view TightTable(rows: List<TightRow>) {
  var query = one_page
  live columns = [
    column("actor", "Who"),
    column("at", "Off at"),
    column("change", "Change", sortable: false, cell_class: "wrap"),
    column("needs", "Needs"),
    column("has", "Has"),
  ]
  live table = data_table.table(rows, row => row.id, @columns, @query, on.query: @query = value)

  if rows.is_empty() {
    <p class="muted">"None. Every change has at least {in_words(tight_margin)} to spare."</p>
  } else {
    <p class="muted">
      "These have less than {in_words(tight_margin)} to spare. Walk through any new ones before the half."
    </p>
    <data_table.Table table={@table} label="Tight changes" class="tight-changes">
      view cell(row, field) {
        match field {
          "at" => "{stopwatch(row.at)}"
          "change" => {
            "{row.change} " if row.is_new { <span class="badge warning">"New"</span> }
          }
          "needs" => "{stopwatch(row.needs)}"
          "has" => <b>{stopwatch(row.has)}</b>
          else => "{row.actor}"
        }
      }
    </data_table.Table>
  }
}

pub view HandoverTable(rows: List<HandoverRow>) {
  var query = one_page
  live columns = [
    column("role", "Role", cell_class: "wrap"),
    column("from", "From"),
    column("to", "To"),
    column("at", "Free at"),
    column("needs", "Needs"),
    column("has", "Has"),
  ]
  live table = data_table.table(rows, row => row.id, @columns, @query, on.query: @query = value)

  if rows.is_empty() {
    <p class="muted">"None. No costume changes hands."</p>
  } else {
    <p class="muted">"Each role has one costume, which wardrobe has to get to its next actor."</p>
    <data_table.Table table={@table} label="Handovers" class="handovers">
      view cell(row, field) {
        match field {
          "role" => {
            "{row.role} " if row.is_tight { <span class="badge warning">"Tight"</span> }
          }
          "at" => "{stopwatch(row.at)}"
          "needs" => "{stopwatch(row.needs)}"
          "has" => <b>{stopwatch(row.has)}</b>
          else => "{@table.cell_text(row, field)}"
        }
      }
    </data_table.Table>
  }
}
