// A ride's own readings, section by section.
import ../rules/counter { Logbook }
import ../rules/plan { Bend }
import ./prose { Prose }
import ./readings { Entry, Readings }

pub view Sections(logbook: Logbook, bends: [Bend], label: Str = "Sections of the ride") {
  <Readings
    label={label}
    heading="Section"
    entries={entries(logbook, bends)}
    empty="The counter is read at each chalk line."
  />
  if logbook.readings.size > 1 {
    <p class="sum">
      <span>
        if logbook.readings.size > bends.size { "The whole ride" } else { "So far" }
        ", {logbook.latest().with_commas()} − {logbook.first().with_commas()}:"
      </span>
      <strong><Prose text="{logbook.whole_ride().with_commas()} counts"/></strong>
    </p>
  }
}

// Each finished ride's readings, folded away.
pub view FinishedRides(
  logbooks: [Logbook],
  bends: [Bend],
  can_strike: Bool = false,
  on.strike: Size,
) {
  <ul class="rides" aria-label="Finished rides">
    // A number passes to the next ride when one is struck out, so a ride is known by its reading.
    for i, logbook in logbooks key logbook.first() {
      <li>
        <details>
          <summary>"Ride {i + 1}’s readings"</summary>
          <Sections logbook={logbook} bends={bends} label="Sections of ride {i + 1}"/>
        </details>
        if can_strike {
          <button class="small" aria-label="Strike out Ride {i + 1}" on.click={on.strike(i)}>
            "Strike out"
          </button>
        }
      </li>
    }
  </ul>
}

fn entries(logbook: Logbook, bends: [Bend]) -> List<Entry> {
  sections = logbook.sections()
  List.filled_by(sections.size, index => Entry {
    index,
    name: "{index + 1} {bends[index].name}",
    from: logbook.readings[index],
    to: logbook.readings[index + 1],
    counts: sections[index],
  })
}
