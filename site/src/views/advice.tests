import ../fixtures/streets { ride_through, zigzag }
import ../rules/report { Constants, Nail }
import ../rules/rides { Rides }

fn advice_for(targets: [(F64, F64)], nail: Nail, constant: Int) -> List<Text> {
  constants = Constants { plain: constant, working: constant }
  advice(
    Report(zigzag(), Rides([ride_through(zigzag(), targets)]), [nail], constants),
    zigzag().bends,
  )
}

test "a straight ride with a small constant is told about the constant" {
  remarks = advice_for(
    [(100.0, 0.0), (100.0, 100.0), (200.0, 100.0)],
    Nail { meters: 80, counts: 896 },
    11_200,
  )

  // 896 counts of a cold tire are 79.45 m.
  expect remarks.size == 2 and remarks[0] == "No bend cost you as much as 30 cm."
  expect remarks[1].contains("cost 0.55 m")
}

test "a wide swing over the sidewalk names its bend" {
  targets = [
    (96.0, 4.0), (93.0, 107.0), (120.0, 100.0), (120.0, 107.0), (121.0, 100.0), (200.0, 100.0),
  ]
  remarks = advice_for(targets, Nail { meters: 280, counts: 3158 }, 11_277)
  expect remarks.size == 2 and remarks[0].starts_with("Zag cost you most")
  expect remarks[1].contains("where no runner may go")
}
