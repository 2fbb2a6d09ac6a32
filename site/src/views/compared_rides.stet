// Two or three rides side by side: which sections are kept, and whether the rides agree.
import fields
import icons { Icon }
import extra/data_table
import ../rules/comparison { Agreement, Comparison }
import ../rules/plan { Bend }
import ./prose { Prose }

// There's a figure for each ride. The row of totals has none that's kept.
data Row { name: Text, figures: List<Int>, kept_from: Size? = none }
Row is fields.Fields

pub view ComparedRides(compared: Comparison, bends: List<Bend>) {
  live table = data_table.table(rows(compared, bends), row => row.name, columns(compared))

  <data_table.Table table={@table} label="Counts on each ride" cards={false} class="compared">
    view cell(row, field) {
      match field.to_int() {
        none => "{row.name}"
        some(ride) if row.kept_from == ride => <strong class="kept">
          <span role="img" aria-label="Kept"><Icon name={icons.check}/></span>
          {row.figures[ride].with_commas()}
        </strong>
        some(ride) => "{row.figures[ride].with_commas()}"
      }
    }
  </data_table.Table>
  <p class="sum kept-total">
    <span>"The ticked sections are kept, and add up to:"</span>
    <strong><Prose text="{compared.kept_total().with_commas()} counts"/></strong>
  </p>
  if compared.agreement() is some(found) {
    <p class="alert agreement" class.success={found.is_met()} class.warning={not found.is_met()}>
      <Prose text={describe(found, bends)}/>
    </p>
  }
}

fn describe(found: Agreement, bends: [Bend]) -> Text {
  (earlier, later) = (min(found.shortest, found.runner_up), max(found.shortest, found.runner_up))
  pair = "Rides {earlier + 1} and {later + 1}"
  difference = found.difference.with_noun("count", "counts")
  figures = "They differ by {difference}, and the most allowed is {found.allowed}."
  if found.is_met() { return "{pair} agree. {figures}" }
  "{pair} don’t agree. {figures} They differ most at {bends[found.section].name}."
}

// A ride's column is known by that ride's index.
fn columns(compared: Comparison) -> List<data_table.Column> {
  var all: List<data_table.Column> = [data_table.column("name", "Section", sortable: false)]
  for ride in 0..compared.logbooks.size {
    all.push(
      data_table.column(
        "{ride}",
        "Ride {ride + 1}",
        sortable: false,
        numeric: true,
        has_data: false,
      )
    )
  }

  all
}

fn rows(compared: Comparison, bends: [Bend]) -> List<Row> {
  sections = List.filled_by(compared.section_count(), section => Row {
    name: "{section + 1} {bends[section].name}",
    figures: List.filled_by(compared.logbooks.size, ride => compared.counts(ride, section)),
    kept_from: compared.kept_from(section),
  })

  sections
    + [Row { name: "Total", figures: compared.logbooks.map(logbook => logbook.whole_ride()) }]
}
