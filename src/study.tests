import ./samples { also_trying, fixed_plan, range_json, study_json }

// Returns why the sample study is invalid after this edit.
fn reason_after(from: Str, to: Str, source: Str = study_json) -> Text {
  expect source.contains(from)
  _ = Study.parse(source.replace(from, to)) catch e { return e.reason }
  "it's valid"
}

test "a study gives the starting plan" {
  study = Study.parse(study_json)
  expect study.start == fixed_plan(60, [20, 15, 10], [7, 7, 6], [5, 4, 6])
  expect study.phases.map(phase => phase.name) == ["Main", "Side", "Walk"]
}

test "the model knows a phase by its id, or else by its number" {
  study = Study.parse(study_json.replace(`"name": "Side"`, `"name": "Side", "id": "B"`))
  expect study.steps_to_set(1, 9)
    == [Step { line: "SET B", until: "SECONDS?" }, Step { line: "9", until: none }]
  expect study.steps_to_set(2, 9)[0].line == "SET 3"
}

test "a question may name the phase" {
  study = Study.parse(study_json.replace("SECONDS?", `GREEN {phase}?`))
  expect study.steps_to_set(1, 9)[0].until == "GREEN 2?"
}

test "a question may repeat the seconds" {
  source =
    study_json.replace(`"{seconds}"}`, `"{seconds}", "until": "{seconds} S?"}, {"type": "Y"}`)
  expect Study.parse(source).steps_to_set(1, 9)[1].until == "9 S?"
}

test "a question is filled in just as a typed line is" (parts: [u8; 4], green: Seconds) {
  text = parts.map(part => [`{phase}`, `{seconds}`, "X", "?"][part % 4]).join("")
  step = "\{\"type\": \"{text}\", \"until\": \"{text}\"}"
  study = Study.parse(study_json.replace(`"set_green": [`, "\"set_green\": [{step}, "))
  filled = study.steps_to_set(1, green)[0]
  expect filled.until == filled.line and not filled.line.contains("\{")
}

test "the steps that set the cycle have to type it, and their questions may repeat it" {
  field = `"set_cycle": [{"type": "C {seconds}", "until": "{seconds} S?"}, {"type": "Y"}], "run"`
  expect Study.parse(study_json.replace(`"run"`, field)).dialogue.steps_to_set_cycle(64)
    == [Step { line: "C 64", until: "64 S?" }, Step { line: "Y", until: none }]

  reason = reason_after(`"run"`, field.replace(`C {seconds}`, "C"))
  expect reason.contains("set_cycle") and reason.contains(`has to type {seconds}`)
}

test "the usual prompt is ambiguous if it can appear before a command's last step" {
  (from, to, is_ambiguous) = each(
    ("OK>", "?", false),
    ("SECONDS?", ">", true),
    (`, "until": "SECONDS?"`, "", true),
    (`{"type": "RUN"}`, `{"type": "RUN"}, {"type": "Y"}`, true),
    (`{"type": "RUN"}`, `{"type": "RUN", "until": "OK>"}`, false),
    (`{"type": "HIGHST"}`, `{"type": "HIGHST"}, {"type": "METRIC"}`, false),
    (`"run"`, `"set_cycle": [{"type": "CYCLE"}, {"type": "{seconds}"}], "run"`, true),
    (`"run"`, `"set_cycle": [{"type": "CYCLE {seconds}"}], "run"`, false),
    (`"run"`, `"set_cycle": [], "run"`, false),
  )

  expect Study.parse(study_json.replace(from, to)).dialogue.has_ambiguous_prompt() == is_ambiguous
}

fn exact_dialogue(source: Str) -> Dialogue {
  Dialogue { ..Study.parse(source).dialogue, exact_prompts: true }
}

test "an exact prompt has to be the whole of the last line that isn't blank" {
  (shown, is_exactly_at, is_loosely_at) = each(
    ("*", true, true),
    ("DELAY 1\n  * \n \n", true, true),
    ("*** RESULTS ***\n", false, true),
    ("DELAY 1 *", false, true),
    ("*\nDELAY 1", false, false),
    ("", false, false),
  )

  prompt = each("*", " * ")
  expect exact_dialogue(study_json).is_at(shown, prompt) == is_exactly_at
  expect Study.parse(study_json).dialogue.is_at(shown, prompt) == is_loosely_at
}

test "an exact prompt is only ambiguous if a question is just the same" {
  expect not exact_dialogue(study_json.replace("SECONDS?", ">")).has_ambiguous_prompt()
  expect exact_dialogue(study_json.replace("SECONDS?", " OK>")).has_ambiguous_prompt()
}

test "timings that break a rule are refused" {
  expect reason_after(`"cycle": 60`, `"cycle": 61`)
    == "the greens and gaps add up to 60 s, but the cycle is 61 s"
  expect reason_after(`"min_green": 6`, `"min_green": 11`)
    == "the green of Walk is below its min_green"
  expect reason_after(`"gap": 4`, `"gap": -4`).contains("phases[1].gap")
  expect reason_after(`"green": 15`, `"green": 15.5`).contains("phases[1].green")
  expect reason_after(`"name": "Side"`, `"name": "Side", "id": "1"`) == "two phases have the id 1"
}

test "a phase may have a maximum, which its starting green has to keep" {
  study = Study.parse(study_json.replace(`"gap": 4`, `"max_green": 15, "gap": 4`))
  expect study.start.maximums == [86_400, 15, 86_400]
  expect reason_after(`"gap": 4`, "\"max_green\": {each(14, 0)}, \"gap\": 4")
    == "the green of Side is above its max_green"
}

test "each end of the range defaults to the starting cycle" {
  (left_out, shortest, longest) = each((`"min_cycle": 40,`, 60, 80), (`"max_cycle": 80,`, 40, 60))
  expect Study.parse(range_json.replace(left_out, "")).start.cycles
    == Cycles { start: 60, shortest, longest, step: 1 }
}

test "a range that can't be searched is refused, by the name of its field" {
  expect reason_after("40", "61", range_json) == "the cycle is 60 s, but min_cycle is 61 s"
  expect reason_after("80", "59", range_json) == "the cycle is 60 s, but max_cycle is 59 s"
  expect reason_after(`"set_cycle": [],`, "", range_json).contains("needs set_cycle")
  expect reason_after(`"phases"`, "\"cycle_step\": {each(0, -1)}, \"phases\"")
    .contains("cycle_step")
  expect reason_after(`"phases"`, `"min_cycle": 60, "max_cycle": 60, "phases"`) == "it's valid"
}

test "the user's own plans keep their order and repeats, and each has the cycle that it fills" {
  study = Study.parse(also_trying(range_json, "[[40, 15, 10], [12, 7, 6], [40, 15, 10]]"))
  expect study.also_try.map(own => own.label())
    == ["40/15/10 (cycle 80)", "12/7/6 (cycle 40)", "40/15/10 (cycle 80)"]
}

test "an empty also_try is the same as none" {
  expect Study.parse(also_trying(study_json, "[]")) == Study.parse(study_json)
}

test "the first of the user's plans that's wrong is named by its place, with the reason" {
  limited = range_json
    .replace(`"gap": 4`, `"max_green": 20, "gap": 4`)
    .replace(`"min_cycle"`, `"cycle_step": 5, "min_cycle"`)
  not_seconds = "it has to be a list of whole seconds, from 0 to 86400"
  (entry, reason) = each(
    ("[]", "it needs 3 greens, but has 0"),
    ("[20, 25]", "it needs 3 greens, but has 2"),
    ("[20, 15, 10, 0]", "it needs 3 greens, but has 4"),
    ("[25, 15, 5]", "the green of Walk is below its min_green"),
    ("[14, 21, 10]", "the green of Side is above its max_green"),
    ("[7, 7, 6]", "the cycle is 35 s, but min_cycle is 40 s"),
    ("[45, 15, 10]", "the cycle is 85 s, but max_cycle is 80 s"),
    ("[86400, 15, 86400]", "the cycle is 172830 s, but max_cycle is 80 s"),
    ("[19, 15, 10]", "the cycle is 59 s, but has to differ from 60 s by a multiple of cycle_step"),
    ("[40, 15, -10]", not_seconds),
    ("[20.5, 14.5, 10]", not_seconds),
    ("[99999999999999999999, 15, 10]", not_seconds),
    ("20", not_seconds),
    ("null", not_seconds),
  )

  source = also_trying(limited, "[[25, 15, 10], SECOND, [-1]]")
  expect reason_after("SECOND", entry, source) == "also_try plan 2: {reason}"
}

test "without a range, the user's plans have to fill the one cycle" {
  (walk, total) = each((9, 59), (11, 61))
  expect reason_after("WALK", "{walk}", also_trying(study_json, "[[20, 15, WALK]]"))
    == "also_try plan 1: the greens and gaps add up to {total} s, but the cycle is 60 s"
}

test "a dialogue that couldn't work is refused" {
  expect reason_after(`{seconds}`, "20").contains(`has to type both {phase} and {seconds}`)
  expect reason_after(`"OK>"`, `" "`).contains("can't be blank")
  expect reason_after(`"quit"`, `"after_refusal": [" "], "quit"`).contains("can't be blank")
  expect reason_after(`"RUN"`, `"RUN\nRUN"`).contains("can't have control characters")
  expect reason_after(`"WAIT #"`, `"WAIT"`).contains("needs exactly one #")
  expect reason_after(`["WAIT #"]`, "[]").contains("needs at least one pattern")
  expect reason_after(`"quit"`, `"qiut"`).contains("qiut")
}

test "a damaged study is refused or read, without a panic" (position: u16, byte: u8) {
  var source = copy study_json.bytes
  source[Int(position) % source.size] = byte
  study = Study.parse(source) catch _ { return }
  for phase in 0..study.phases.size { _ = study.steps_to_set(phase, 10) }
}
