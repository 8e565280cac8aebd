// The table of readings, with a bar for each flow so that arrangements are easy to compare.
import extra/data_table { column }
import ../rules/survey { Survey }
import ../rules/words/rows { rows }

pub view Readings(survey: Survey, can_discard: Bool = false, on.discard: Size) {
  var query = data_table.Query { page_size: 1000 }
  live listed = rows(survey)
  live fastest = max(@listed.map(row => row.flow).max() else 0, 1)
  live table = data_table.table(
    @listed,
    row => "{row.number}",
    columns(can_discard),
    @query,
    on.query: @query = value,
  )

  <data_table.Table
    class="readings"
    table={@table}
    label="Readings"
    empty="No readings yet. The first tap of the dial starts one."
  >
    view cell(row, field) {
      match field {
        "flow_text" => <span
          class="flow-bar"
          style.background-size="{row.flow * 100 / @fastest}% 4px"
        >
          {row.flow_text}
        </span>
        "standing" => <span
          class="status"
          class.success={row.standing == :counted}
          class.warning={row.standing == :in_doubt}
        >
          {row.label}
        </span>
        "actions" => {
          verb = if row.standing == :discarded { "Restore" } else { "Discard" }
          <button
            class="ghost small"
            aria-label="{verb} reading {row.number}"
            on.click={on.discard(row.number - 1)}
          >
            {verb}
          </button>
        }
        else => "{@table.cell_text(row, field)}"
      }
    }
  </data_table.Table>
}

fn columns(can_discard: Bool) -> List<data_table.Column> {
  var all: List<data_table.Column> = [
    column("number", "No.", sortable: false),
    column("valves", "Valves", sortable: false, cell_class: "wrap"),
    column("seen", "Dial", sortable: false, cell_class: "wrap"),
    column("flow_text", "Flow", sortable: false),
    column("standing", "Status", sortable: false),
  ]

  if can_discard { all.push(data_table.actions_column("Discard", width: 104)) }
  all
}
