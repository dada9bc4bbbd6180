import ./samples { Sample, SampleDialogue, asking_for_seconds, step }

fn asking_for_green(question: Str?) -> SampleDialogue {
  SampleDialogue { set_green: asking_for_seconds(`SET {phase}`, question) }
}

fn loose(dialogue: SampleDialogue) -> Dialogue { Sample { dialogue }.parsed().dialogue }

fn exact(dialogue: SampleDialogue) -> Dialogue {
  Dialogue { ..loose(dialogue), exact_prompts: true }
}

test "the usual prompt is ambiguous if it can appear before a command's last step" {
  (dialogue, is_ambiguous) = each(
    (SampleDialogue { prompt: "?" }, false),
    (asking_for_green(">"), true),
    (asking_for_green(none), true),
    (SampleDialogue { run: [step("RUN"), step("Y")] }, true),
    (SampleDialogue { run: [step("RUN", until: "OK>")] }, false),
    (SampleDialogue { opening: [step("HIGHST"), step("METRIC")] }, false),
    (SampleDialogue { set_cycle: [step("CYCLE"), step(`{seconds}`)] }, true),
    (SampleDialogue { set_cycle: [step(`CYCLE {seconds}`)] }, false),
    (SampleDialogue { set_cycle: [] }, false),
  )

  expect has_ambiguous_prompt(loose(dialogue)) == is_ambiguous
}

test "an exact prompt has to be the whole of the last line that isn't blank" {
  (shown, is_exactly_at, is_loosely_at) = each(
    ("*", true, true),
    ("DELAY 1\n  * \n \n", true, true),
    ("*** RESULTS ***\n", false, true),
    ("DELAY 1 *", false, true),
    ("*\nDELAY 1", false, false),
    ("", false, false),
  )

  prompt = each("*", " * ")
  expect is_at(shown, prompt, exact(SampleDialogue {})) == is_exactly_at
  expect is_at(shown, prompt, loose(SampleDialogue {})) == is_loosely_at
}

test "an exact prompt is only ambiguous if a question is just the same" {
  expect not has_ambiguous_prompt(exact(asking_for_green(">")))
  expect has_ambiguous_prompt(exact(asking_for_green(" OK>")))
}
