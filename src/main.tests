// These tests run the real main on a simulated machine, against the model in fake_model.tests.
import server/scenarios { CommandResult, run_command, write_file }
import ./fake_model { FakeLab, Lab, Objection, Run, figures_for, run_model }
import ./samples { study_json }

with Lab = FakeLab {}

fn with_model(scene: fn()) {
  scenarios.run(
    main,
    autostart: false,
    files: [("study", study_json)],
    other_programs: _ => run_model(),
    scene,
  )
}

fn label(greens: [Int]) -> Text { greens.map(green => "{green}").join("/") }

fn is_lawful(run: Run) -> Bool {
  run.greens.sum() + 5 + 4 + 6 == 60
    and run.greens[0] >= 7
    and run.greens[1] >= 7
    and run.greens[2] >= 6
}

test "whatever the model does with a bad plan, it runs just the plans that are listed, once each"
    with scenarios {
  with_model(() => {
    Lab.on_bad_plan = each(Objection.all)
    listed = run_command("--budget 40 -s study model").stderr.lines()
    runs = Lab.runs[..listed.size]
    expect runs.any(run => run.figures is none)
    expect Set.of(runs.map(run => run.greens)).size == runs.size
    for index, run in runs {
      expect is_lawful(run)
      expect listed[index].starts_with("trial {index + 1}: {label(run.greens)} ")
      if run.figures is some((delay, wait)) {
        expect listed[index].ends_with("gave delay {delay} and wait {wait}")
      }
    }
  })
}

test "after an accepted plan, only the greens that change are retyped" with scenarios {
  with_model(() => {
    _ = run_command("--budget 40 -s study model")
    runs = Lab.runs.filter(run => run.session == 1)
    expect runs.size > 20
    for index in 1..runs.size {
      before = runs[index - 1]
      changed = [0, 1, 2].count(phase => runs[index].greens[phase] != before.greens[phase])
      if before.figures is not none { expect runs[index].retyped == changed }
    }
  })
}

test "bad options and studies exit with 2, and don't start the model" with scenarios {
  with_model(() => {
    write_file("long", study_json.replace(`"cycle": 60`, `"cycle": 61`))
    expect run_command("-s long model") == CommandResult {
      exit_code: 2,
      stderr: "dials: long: the greens and gaps add up to 60 s, but the cycle is 61 s\n",
    }

    expect run_command("-s absent model").exit_code == 2
    expect run_command("-s study").exit_code == 2
    expect run_command("--budget 1 -s study model").exit_code == 2
    expect run_command("--timeout 0s -s study model").exit_code == 2
    expect Lab.sessions == 0
  })
}

test "a dialogue that doesn't fit the model exits with 3 at once" with scenarios {
  with_model(() => {
    write_file("prompt", study_json.replace("SITE?", "NAME?"))
    expect run_command("-s prompt model") == CommandResult {
      exit_code: 3,
      stderr: `dials: the model ran out of time before the prompt "NAME?", and last printed "SITE?"`
        + "\n",
    }

    write_file("pattern", study_json.replace("WAIT #", "PEDS #"))
    expect run_command("-s pattern model") == CommandResult {
      exit_code: 3,
      stderr: "dials: the reply has no figure that matches \"PEDS #\"\n",
    }
  })
}
