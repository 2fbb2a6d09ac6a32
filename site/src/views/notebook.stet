// The panel beside the map, which has a page for each stage.
import ../state/session
import ./calibration_page { CalibrationPage }
import ./debrief_page { DebriefPage }
import ./marking_page { MarkingPage }
import ./ride_page { RidePage }

pub view Notebook() {
  // The end of the ride turns the page too, so an arrow that's still held doesn't pan the map.
  live open_page = (session.day.stage, session.day.ride.is_finished)

  // Each new page starts at its top and takes the focus, so that a screen reader reads it out.
  <section class="notebook" aria-label="Notebook" tabindex="-1" autofocus key={@open_page}>
    match session.day.stage {
      :morning | :afternoon => <CalibrationPage/>
      :riding => <RidePage/>
      :marking => <MarkingPage/>
      :debrief => if session.report is some(report) { <DebriefPage report={report}/> }
    }
  </section>
}
