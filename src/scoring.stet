// Reads a plan's score from the model's report.
import ./figures
import ./history { Figure, Score }
import ./plan { Plan }
import ./setback { Setback }
import ./study { Study }

// Fails if a figure can't be read, or the report says that the model used other timings.
pub fn read_report(report: Str, study: Study, plan: Plan) -> Score {
  {
    check_cycle_used(report, study, plan)
    check_greens_used(report, study, plan)
    Score {
      vehicle_delay: figures.total(report, study.dialogue.vehicle_delay),
      pedestrian_wait: figures.total(report, study.dialogue.pedestrian_wait),
    }
  } catch figures.FigureError(e) {
    fail Setback.broke_down(e.text())
  }
}

fn check_cycle_used(report: Str, study: Study, plan: Plan) {
  used = figures.total(report, [study.dialogue.cycle_used else return])
  if used != Figure(plan.cycle) {
    seconds = used.text().without_trailing_zeros()
    fail Setback.broke_down("the model used a cycle of {seconds} s, and not {plan.cycle} s")
  }
}

fn check_greens_used(report: Str, study: Study, plan: Plan) {
  for phase, green in plan.greens {
    used = figures.total(report, [study.green_used(phase) else return])
    if used != Figure(green) {
      name = study.phases[phase].name
      seconds = used.text().without_trailing_zeros()
      fail Setback.broke_down("the model gave {name} {seconds} s of green, and not {green} s")
    }
  }
}
