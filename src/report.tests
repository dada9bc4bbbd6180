import ./samples { Sample, fixed_plan, range_sample }

expect with_places(12.5, 2) == "12.50"
expect with_places(120, 0) == "120"
expect with_places(0.000000001, 9) == "0.000000001"

fn tradeoff(main: Int, vehicle_delay: Figure, pedestrian_wait: Figure) -> Tradeoff {
  plan = fixed_plan(60, [main, 35 - main, 10], [7, 7, 6], [5, 4, 6])
  Tradeoff { plan, score: Score { vehicle_delay, pedestrian_wait } }
}

type MainGreen = Int where 7 <= it <= 28
type Places = Int where 0 <= it <= 9
data Printed { digits: u32, places: Places }

fn Printed.figure(self) -> Figure { Figure.units(Int(@digits) * 10.pow(9 - @places)) }

test "each row has its own greens and its exact figures" (
  rows: List<(MainGreen, Printed, Printed)>,
) {
  tradeoffs = rows.map(((main, delay, wait)) => tradeoff(main, delay.figure(), wait.figure()))
  lines = table_of(Sample {}.parsed(), tradeoffs).lines()
  expect lines.size == 1 + rows.size
  for index, (main, delay, wait) in rows {
    cells = lines[index + 1].words().map(word => Figure.read(word))
    expect cells == [Figure(main), Figure(35 - main), Figure(10), delay.figure(), wait.figure()]
  }
}

test "a plan that's withheld names the one whose confirmation beat it" {
  other = tradeoff(21, 9, 30)
  doubt = confirm.Doubt.beaten_by(Trial { plan: other.plan, outcome: :scored(other.score) })
  expect withheld_line(Withheld { tradeoff: tradeoff(20, 10, 40), doubt })
    == "20/15/10 gave delay 10 and wait 40, but in a fresh session 21/14/10 gave delay 9 and wait 30"
}

test "with a range, each plan is shown with its cycle" {
  study = range_sample.parsed()
  score = Score { vehicle_delay: 9, pedestrian_wait: 30 }
  expect table_of(study, [Tradeoff { plan: study.start, score }]).lines() == [
    "Cycle  Main  Side  Walk  Vehicle delay  Pedestrian wait",
    "   60    20    15    10              9               30",
  ]

  expect trial_line(1, Trial { plan: study.start, outcome: :scored(score) })
    == "trial 1: 20/15/10 (cycle 60) gave delay 9 and wait 30"
}
