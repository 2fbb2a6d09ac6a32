// A table of counter readings, with the counts between them.
import fields
import icons { Icon }
import extra/data_table

pub data Entry { index: Size, name: Text, from: Int, to: Int, counts: Int }
pub Entry is fields.Fields

pub view Readings(
  label: Str,
  heading: Str,
  entries: List<Entry>,
  empty: Str,
  can_strike: Bool = false,
  on.strike: Size,
) {
  // A name passes to the next ride when one is struck out, so a row is known by its first reading.
  live table = data_table.table(entries, entry => "{entry.from}", columns(heading, can_strike))

  if entries.is_empty() {
    <p class="blank">{empty}</p>
    return
  }
  <data_table.Table table={@table} label={label} cards={false} class="readings">
    view cell(entry, field) {
      match field {
        "name" => "{entry.name}"
        "from" => "{entry.from.with_commas()}"
        "to" => "{entry.to.with_commas()}"
        "counts" => <strong>{entry.counts.with_commas()}</strong>
        else => <button
          class="ghost icon small"
          aria-label="Strike out {entry.name}"
          on.click={on.strike(entry.index)}
        >
          <Icon name={icons.x}/>
        </button>
      }
    }
  </data_table.Table>
}

fn columns(heading: Str, can_strike: Bool) -> List<data_table.Column> {
  var all: List<data_table.Column> = [data_table.column("name", heading, sortable: false)]
  for (field, label) in [("from", "From"), ("to", "To"), ("counts", "Counts")] {
    all.push(data_table.column(field, label, sortable: false, numeric: true))
  }

  if can_strike { all.push(data_table.actions_column("Strike out", width: 48)) }
  all
}
