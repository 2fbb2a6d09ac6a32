// The meters that the course gained or lost at each bend. Choosing a row shows that bend close up.
import fields
import extra/data_table
import ../rules/comparison { Comparison }
import ../rules/outcome { Outcome, outcome }
import ../rules/plan { Bend }
import ../rules/report { Lengths }
import ../state/viewport
import ./figures { meters, signed_meters }

data Row {
  index: Size,
  name: Text,
  kept_from: Size,
  ridden: Int,
  line: Int,
  gain: Int,
  outcome: Outcome,
}

Row is fields.Fields

pub view BendsTable(bends: List<Bend>, lengths: List<Lengths>, compared: Comparison) {
  live columns = [
    data_table.column("name", "Bend", sortable: false),
    data_table.column("ridden", "Ride, m", sortable: false, numeric: true),
    data_table.column("line", "Line, m", sortable: false, numeric: true),
    data_table.column("gain", "Gain, m", numeric: true),
  ]
  live table = data_table.table(rows(bends, lengths, compared), row => row.name, @columns)

  <data_table.Table table={@table} label="Bends" cards={false} class="bends">
    view cell(row, field) {
      match field {
        "name" => {
          <button class="link" on.click={viewport.look_at_bend(row.index)}>{row.name}</button>
          if compared.logbooks.size > 1 {
            <div class="kept-from muted">"From ride {row.kept_from + 1}"</div>
          }
        }
        "ridden" => "{meters(row.ridden)}"
        "line" => "{meters(row.line)}"
        else => <strong class.lost={row.outcome == :lost} class.gained={row.outcome == :gained}>
          {signed_meters(row.gain)}
        </strong>
      }
    }
  </data_table.Table>
}

fn rows(bends: [Bend], lengths: [Lengths], compared: Comparison) -> List<Row> {
  List.filled_by(lengths.size, index => Row {
    index,
    name: "{index + 1} {bends[index].name}",
    kept_from: compared.kept_from(index),
    ridden: lengths[index].ridden,
    line: lengths[index].line,
    gain: report.gain(lengths[index]),
    outcome: outcome(lengths[index]),
  })
}
