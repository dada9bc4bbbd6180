// dials --study FILE [OPTIONS] MODEL [ARGUMENT...]
import cli
import exec
import io
import sockets
import system
import tasks
import ./confirm
import ./explore { Exploration, explore }
import ./hang_up
import ./history { Budget, Trial, bears_out, beats }
import ./model { Model }
import ./plan { Plan, is_allowed, is_same_junction }
import ./pty { Launch }
import ./report
import ./session { Session }
import ./study { Study }

// For claims: the study that was read allows the plan's cycle. The plan's greens fill it, along
// with that study's gaps, and keep its minimums and maximums.
spec fn suits_study(plan: Plan) -> Bool {
  any Study.parse returned study {
    is_same_junction(plan, study.start)
      and is_allowed(plan.cycle, study.start.cycles)
      and (plan.cycle == study.start.cycle or study.dialogue.set_cycle is not none)
      and plan.greens.sum() + study.start.gaps.sum() == plan.cycle
      and plan.greens.size == study.start.minimums.size
      and every phase, minimum in study.start.minimums { plan.greens[phase] >= minimum }
      and plan.greens.size == study.start.maximums.size
      and every phase, maximum in study.start.maximums { plan.greens[phase] <= maximum }
  }
}

// Every plan that's tried or recommended suits the study.
claim before Session.try_plan(_, plan) { suits_study(plan) }

claim before report.results(_, _, verdict) {
  every best in verdict.recommended { suits_study(best.plan) }
}

// Nothing that the model answered, in any session, beats a recommended plan.
claim before report.results(_, _, verdict) {
  every Session.try_plan(_, plan) returned outcome {
    every best in verdict.recommended { not beats(Trial { plan, outcome }, best.score) }
  }
}

// A recommended plan's figures are what the model answered for it in a fresh session.
claim before report.results(_, _, verdict) {
  every best in verdict.recommended {
    any confirm.try_afresh returned trial { bears_out(trial, best) }
  }
}

// No good plan is lost on the way to the results: they're the verdict on the whole search.
claim before report.results(_, exploration, verdict) {
  explore returned exploration and any confirm.verdict(history, confirmations) returned found {
    found == verdict
      and history == exploration.history
      and any confirm.run_confirmations returned trials { trials == confirmations }
  }
}

// No trial comes after the results, which couldn't take account of it.
claim before Session.try_plan { report.results never called }

// The search and the confirmations together stay within the budget that was asked for.
claim before Session.try_plan {
  any cli.read<Options> returned options { Session.try_plan.calls.size < options.budget }
}

// The outcome that's listed beside a plan is the model's answer for that plan.
claim before report.trial_line(_, trial) {
  trial.outcome is :unanswered(_)
    or any Session.try_plan(_, plan) returned outcome {
      plan == trial.plan and outcome == trial.outcome
    }
}

// So is any answer beside one of the user's own plans.
claim before report.own_plan_line(own, answer) {
  answer is none
    or any Session.try_plan(_, plan) returned outcome { plan == own and answer == outcome }
}

// Each copy of the model is stopped before the next is started. main claims that the last one is.
claim before exec.start {
  after exec.start returned :started(_) { exec.stop returned _ }
}

// The model is only given values or run in a trial.
claim never uses Model.set_green except [Session.try_plan]
claim never uses Model.set_cycle except [Session.try_plan]
claim never uses Model.run except [Session.try_plan]

// Between a session's opening and its end, all that's typed goes through the three functions that
// keep track of the model's cycle and greens.
claim never uses pty.Pty.type_line except [
  Model.open,
  Model.set_green,
  Model.set_cycle,
  Model.run,
  Model.quit,
]

type Timeout = Duration where it > 0s, "has to be more than 0s"

// Searches for better signal timings, by trying them on a console junction model.
data Options {
  study: cli.File,         // the JSON file that describes the junction and the model's dialogue
  model: cli.Setting,      // the model's program
  arguments: cli.Rest,     // its arguments
  budget: Budget = 200,    // the most trials to run, counting confirmations
  timeout: Timeout = 30s,  // how long to wait for each of the model's replies
  quiet: Bool,             // don't list the trials as they're run
  show_dialogue: Bool,     // show all that's typed to the model, and its replies
}

Options is cli.Cli {
  study as "-s --study FILE",
  model as "MODEL",
  arguments as "ARGUMENT",
  budget as "-b --budget N",
  quiet as "-q --quiet"
}

const exit_in_doubt: u8 = 1
const exit_bad_input: u8 = 2
const exit_model_unusable: u8 = 3
const exit_output_lost: u8 = 4

fn complain(exit_code: u8, message: Str) -> u8 {
  io.report(exit_code, "dials: {system.unquoted_line(message)}")
}

// After a SIGHUP every trial fails at once, which says nothing about its plan or the model. So from
// then on nothing is reported, whether as progress or as results.
fn was_hung_up() -> Bool { tasks.is_canceled() }

fn shows_progress(options: Options) -> Bool { not options.quiet and not was_hung_up() }

fn show_progress(options: Options, number: Int, trial: Trial) {
  if shows_progress(options) { io.print_error(report.trial_line(number, trial)) }
}

fn warn_of_unchecked(study: Study) {
  if study.dialogue.green_used is none {
    io.print_error(
      "dials: the study has no green_used, so the greens that the model used weren't checked"
    )
  }

  if study.start.cycles.is_range() and study.dialogue.cycle_used is none {
    io.print_error(
      "dials: the study has no cycle_used, so the cycle that the model used wasn't checked"
    )
  }
}

fn main() -> u8 {
  claim after exec.start returned :started(_) { exec.stop returned _ }

  // If this program's terminal closes, the run is canceled, which closes the model's too.
  (exit_code, received) = sockets.until_signal([:hup], hang_up.time_needed, run_study)
  if received is some(signal) { Signals.exit_with_signal(signal) }
  exit_code
}

fn run_study() -> u8 {
  options = cli.read<Options>("dials") catch e { return cli.report(e) }
  source = io.read(options.study.path()) catch e { return complain(exit_bad_input, "{e}") }
  study = Study.parse(source) catch e {
    return complain(exit_bad_input, "{options.study.text()}: {e.reason}")
  }

  findings = run_trials(study, options)
  if was_hung_up() { return exit_in_doubt }

  match findings {
    :false_start(reason) => complain(exit_model_unusable, reason)
    :finished(exploration, confirmations) => give_results(study, exploration, confirmations)
  }
}

type Findings = false_start(reason: Text) | finished(Exploration, confirmations: List<Trial>)

fn run_trials(study: Study, options: Options) -> Findings {
  proved require every own in study.also_try { is_same_junction(own, study.start) }

  launch = Launch {
    command: exec.any_program(options.model.setting(), options.arguments.texts()),
    timeout: options.timeout,
    shows_dialogue: options.show_dialogue,
  }

  exploration = explore(
    study,
    launch,
    options.budget,
    (number, trial) => show_progress(options, number, trial),
  ) catch e {
    return :false_start(e.reason)
  }

  if shows_progress(options) {
    io.print_error("confirming the best plans, each in a fresh session")
  }

  confirmations = confirm.run_confirmations(
    study,
    launch,
    exploration.history,
    (number, trial) => show_progress(options, number, trial),
  )

  :finished(exploration, confirmations)
}

// Returns the exit code.
fn give_results(study: Study, exploration: Exploration, confirmations: [Trial]) -> u8 {
  verdict = confirm.verdict(exploration.history, confirmations)
  if not verdict.recommended.is_empty() { warn_of_unchecked(study) }

  io.write_stdout(report.results(study, exploration, verdict)) catch e {
    return complain(exit_output_lost, "the results couldn't be written: {e}")
  }

  is_sound = not verdict.recommended.is_empty()
    and verdict.withheld.is_empty()
    and exploration.ending is not :model_lost(_)
  if is_sound { 0 } else { exit_in_doubt }
}
