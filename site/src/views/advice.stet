// What an old hand would say about a report.
import ../rules/plan { Bend }
import ../rules/report { Report, gain }
import ./figures { meters }

// Fewer centimeters than this aren't worth a remark.
const notable = 30

pub fn advice(report: Report, bends: [Bend]) -> List<Text> {
  var remarks: List<Text> = [worst_bend(report, bends)]
  off_limits = report.bends.sum(bend => bend.off_limits)
  if off_limits >= notable {
    remarks.push("You rode {meters(off_limits)} m where no runner may go. That’s red on the map.")
  }

  if report.tire <= -notable {
    remarks.push(
      "Your constant was too small for the tire you rode on, which cost {meters(-report.tire)} m. The larger one is safer."
    )
  }

  if report.verdict is :safe | :generous {
    remarks.push("A course is spot on when it’s no more than 0.3% long.")
  }

  remarks
}

fn worst_bend(report: Report, bends: [Bend]) -> Text {
  gains = report.bends.map(gain)
  if gains.min() is some(worst) and worst <= -notable and gains.find(worst) is some(index) {
    "{bends[index].name} cost you most: you rode {meters(-worst)} m further there than a runner has to."
  } else {
    "No bend cost you as much as {notable} cm."
  }
}
