// dials --study FILE [OPTIONS] MODEL [ARGUMENT...]
import cli
import exec
import io
import system
import ./explore { explore }
import ./history { Budget }
import ./pty { Launch }
import ./report
import ./study { Study }

type Timeout = Duration where it > 0s, "has to be more than 0s"

// Searches for better signal timings, by trying them on a console junction model.
data Options {
  study: cli.File,         // the JSON file that describes the junction and the model's dialogue
  model: cli.Setting,      // the model's program
  arguments: cli.Rest,     // its arguments
  budget: Budget = 200,    // the most trials to run, counting confirmations
  timeout: Timeout = 30s,  // how long to wait for each of the model's replies
  quiet: Bool,             // don't list the trials as they're run
  show_dialogue: Bool,     // show all that's typed to the model, and its replies
}

Options is cli.Cli {
  study as "-s --study FILE",
  model as "MODEL",
  arguments as "ARGUMENT",
  budget as "-b --budget N",
  quiet as "-q --quiet"
}

const exit_bad_input: u8 = 2
const exit_model_unusable: u8 = 3

fn complain(exit_code: u8, message: Str) -> u8 {
  io.report(exit_code, "dials: {system.unquoted_line(message)}")
}

fn main() -> u8 {
  options = cli.read<Options>("dials") catch e { return cli.report(e) }
  source = io.read(options.study.path()) catch e { return complain(exit_bad_input, "{e}") }
  study = Study.parse(source) catch e {
    return complain(exit_bad_input, "{options.study.text()}: {e.reason}")
  }

  launch = Launch {
    command: exec.any_program(options.model.setting(), options.arguments.texts()),
    timeout: options.timeout,
    shows_dialogue: options.show_dialogue,
  }

  _ = explore(study, launch, options.budget, (number, trial) => {
    if not options.quiet { io.print_error(report.trial_line(number, trial)) }
  }) catch e {
    return complain(exit_model_unusable, e.reason)
  }

  0
}
