// The notebook's last page, with the verdict and the reasons for it.
import ../rules/comparison { Agreement }
import ../rules/outcome { is_false_gain }
import ../rules/report { Report, gain }
import ../rules/verdict { Verdict }
import ../state/session
import ./advice { advice }
import ./bends_table { BendsTable }
import ./compared_rides { ComparedRides }
import ./figures { marker_name, meters, signed_meters }
import ./prose { Prose }
import ./questions
import ./sections { FinishedRides }

pub view DebriefPage(report: Report) {
  bends = session.day.road.bends
  compared = session.day.rides.comparison()

  <Certificate report={report} agreement={compared.agreement()}/>
  <ul class="advice">
    for line in advice(report, bends) { <li><Prose text={line}/></li> }
  </ul>
  <h3>"Bend by bend"</h3>
  <p class="muted">
    "The course loses what you rode beyond the line, and gains what you cut. Choose a bend to see it close up."
  </p>
  <BendsTable bends={bends} lengths={report.bends} compared={compared}/>
  if report.bends.any(is_false_gain) {
    <p class="muted">
      "A gain that isn’t green is no real saving: you crossed the chalk lines elsewhere than the line does."
    </p>
  }
  <h3>"Where every meter went"</h3>
  <Ledger report={report}/>
  <h3>"Your nails, measured along the line"</h3>
  <dl class="markers">
    for marker in report.markers key marker.meters {
      <Line
        words={marker_name(marker.meters, report.advertised_meters)}
        figure={meters(marker.actual)}
      />
    }
  </dl>
  if compared.logbooks.size > 1 {
    <h3>"Your rides, side by side"</h3>
    <ComparedRides compared={compared} bends={bends}/>
    <FinishedRides logbooks={compared.logbooks} bends={bends}/>
  }
  <footer>
    <button on.click={await questions.leave()}>"Choose a course"</button>
    <button class="primary" on.click={session.ride_again()}>"Ride it again"</button>
  </footer>
}

table headline(verdict: Verdict) -> Str {
  :short    => "Failed: a short course"
  :spot_on  => "Certified: spot on"
  :safe     => "Certified: safely long"
  :generous => "Certified, but very long"
}

fn agreement_line(agreement: Agreement?) -> Str {
  found = agreement else return "There was only one ride."
  if found.is_met() { "The rides agree." } else { "The rides don’t agree." }
}

view Certificate(report: Report, agreement: Agreement?) {
  is_short = report.verdict == :short

  <div class="certificate" class.short={is_short}>
    <h2>{headline(report.verdict)}</h2>
    <p class="length"><Prose text="{meters(report.length)} m"/></p>
    <p>
      <Prose text="The shortest legal line is {meters(report.margin().abs())} m "/>
      if is_short { "under" } else { "over" }
      <Prose text=" the advertised {report.advertised_meters.with_commas()} m."/>
    </p>
    <p class="muted">{agreement_line(agreement)}</p>
  </div>
}

view Ledger(report: Report) {
  <dl class="ledger">
    <Line words="Advertised" figure={meters(report.advertised_meters * 100)}/>
    <Line words="Safety factor and rounding" figure={signed_meters(report.safety)}/>
    <Line words="Where you put the finish" figure={signed_meters(report.placing)}/>
    <Line words="The tire against your constant" figure={signed_meters(report.tire)}/>
    <Line words="All the bends" figure={signed_meters(report.bends.sum(gain))}/>
    <Line words="The taut line" figure={meters(report.length)}/>
  </dl>
}

view Line(words: Str, figure: Str) {
  <div><dt><Prose text={words}/></dt><dd><Prose text="{figure} m"/></dd></div>
}
