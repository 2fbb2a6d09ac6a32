// One ride's own readings, section by section.
import ../rules/counter { Logbook }
import ../rules/plan { Bend }
import ./prose { Prose }
import ./readings { Entry, Readings }

pub view Sections(logbook: Logbook, bends: [Bend], label: Str = "Sections of the ride") {
  <Readings
    label={label}
    heading="Section"
    entries={entries(logbook, bends)}
    empty="The counter is read at each chalk line."
  />
  if logbook.readings.size > 1 {
    <p class="sum">
      <span>
        if logbook.readings.size > bends.size { "The whole ride" } else { "So far" }
        ", {logbook.latest().with_commas()} − {logbook.first().with_commas()}:"
      </span>
      <strong><Prose text="{logbook.whole_ride().with_commas()} counts"/></strong>
    </p>
  }
}

fn entries(logbook: Logbook, bends: [Bend]) -> List<Entry> {
  sections = logbook.sections()
  List.filled_by(sections.size, index => Entry {
    index,
    name: "{index + 1} {bends[index].name}",
    from: logbook.readings[index],
    to: logbook.readings[index + 1],
    counts: sections[index],
  })
}
