import ./samples {
  Sample, SampleDialogue, SamplePhase, asking_for_seconds, fixed_plan, main_phase, range_sample,
  side_phase, step, walk_phase,
}

fn with_side(side: SamplePhase) -> Sample { Sample { phases: [main_phase, side, walk_phase] } }

fn study_with(dialogue: SampleDialogue) -> Study { Sample { dialogue }.parsed() }

fn fault_in(source: Str) -> Text {
  _ = Study.parse(source) catch e { return e.reason }
  "it's valid"
}

fn fault_of(sample: Sample) -> Text { fault_in(sample.json()) }

fn dialogue_fault(dialogue: SampleDialogue) -> Text { fault_of(Sample { dialogue }) }

// This is for mistakes that a Sample can't hold. It makes sure that there's just one place to edit.
fn fault_after_edit(sample: Sample, from: Str, to: Str) -> Text {
  expect sample.json().count(from) == 1
  fault_in(sample.json().replace(from, to))
}

test "a study gives the starting plan" {
  study = Sample {}.parsed()
  expect study.start == fixed_plan(60, [20, 15, 10], [7, 7, 6], [5, 4, 6])
  expect study.phases.map(phase => phase.name) == ["Main", "Side", "Walk"]
}

test "the model knows a phase by its id, or else by its number" {
  study = with_side(SamplePhase { ..side_phase, id: "B" }).parsed()
  expect study.steps_to_set_green(1, 9)
    == [Step { line: "SET B", until: "SECONDS?" }, Step { line: "9", until: none }]
  expect study.steps_to_set_green(2, 9)[0].line == "SET 3"
}

test "a question may name the phase" {
  set_green = asking_for_seconds(`SET {phase}`, `GREEN {phase}?`)
  expect study_with(SampleDialogue { set_green }).steps_to_set_green(1, 9)[0].until == "GREEN 2?"
}

test "a question may repeat the seconds" {
  study = study_with(SampleDialogue {
    set_green: [
      step(`SET {phase}`, until: "SECONDS?"),
      step(`{seconds}`, until: `{seconds} S?`),
      step("Y"),
    ],
  })

  expect study.steps_to_set_green(1, 9)[1].until == "9 S?"
}

test "a question is filled in just as a typed line is" (parts: [u8; 4], green: Seconds) {
  text = parts.map(part => [`{phase}`, `{seconds}`, "X", "?"][part % 4]).join("")
  var dialogue = SampleDialogue {}
  dialogue.set_green.insert(0, step(text, until: text))
  filled = study_with(dialogue).steps_to_set_green(1, green)[0]
  expect filled.until == filled.line and not filled.line.contains("\{")
}

test "the steps that set the cycle have to type it, and their questions may repeat it" {
  typing = SampleDialogue { set_cycle: [step(`C {seconds}`, until: `{seconds} S?`), step("Y")] }
  expect study_with(typing).steps_to_set_cycle(64)
    == [Step { line: "C 64", until: "64 S?" }, Step { line: "Y", until: none }]

  not_typing = SampleDialogue { set_cycle: [step("C", until: `{seconds} S?`), step("Y")] }
  reason = dialogue_fault(not_typing)
  expect reason.contains("set_cycle") and reason.contains(`has to type {seconds}`)
}

test "timings that break a rule are refused" {
  expect fault_of(Sample { cycle: 61 })
    == "the greens and gaps add up to 60 s, but the cycle is 61 s"
  short_walk = SamplePhase { ..walk_phase, min_green: 11 }
  expect fault_of(Sample { phases: [main_phase, side_phase, short_walk] })
    == "the green of Walk is below its min_green"
  expect fault_of(with_side(SamplePhase { ..side_phase, gap: -4 })).contains("phases[1].gap")
  expect fault_after_edit(Sample {}, `"green":15`, `"green":15.5`).contains("phases[1].green")
  expect fault_of(with_side(SamplePhase { ..side_phase, id: "1" })) == "two phases have the id 1"
}

test "a phase may have a maximum, which its starting green has to keep" {
  study = with_side(SamplePhase { ..side_phase, max_green: 15 }).parsed()
  expect study.start.maximums == [86_400, 15, 86_400]
  expect fault_of(with_side(SamplePhase { ..side_phase, max_green: each(14, 0) }))
    == "the green of Side is above its max_green"
}

test "each end of the range defaults to the starting cycle" {
  (sample, shortest, longest) = each(
    (Sample { ..range_sample, min_cycle: none }, 60, 80),
    (Sample { ..range_sample, max_cycle: none }, 40, 60),
  )

  expect sample.parsed().start.cycles == Cycles { start: 60, shortest, longest, step: 1 }
}

test "a range that can't be searched is refused, by the name of its field" {
  expect fault_of(Sample { ..range_sample, min_cycle: 61 })
    == "the cycle is 60 s, but min_cycle is 61 s"
  expect fault_of(Sample { ..range_sample, max_cycle: 59 })
    == "the cycle is 60 s, but max_cycle is 59 s"
  expect fault_of(Sample { min_cycle: 40, max_cycle: 80 }).contains("needs set_cycle")
  expect fault_of(Sample { cycle_step: each(0, -1) }).contains("cycle_step")
  expect fault_of(Sample { min_cycle: 60, max_cycle: 60 }) == "it's valid"
}

test "the user's own plans keep their order and repeats, and each has the cycle that it fills" {
  study = Sample { ..range_sample, also_try: [[40, 15, 10], [12, 7, 6], [40, 15, 10]] }.parsed()
  expect study.also_try.map(own => own.label())
    == ["40/15/10 (cycle 80)", "12/7/6 (cycle 40)", "40/15/10 (cycle 80)"]
}

test "an empty also_try is the same as none" {
  expect Sample { also_try: [] }.parsed() == Sample {}.parsed()
}

test "the first of the user's plans that's wrong is named by its place, with the reason" {
  var sample = Sample { ..range_sample, cycle_step: 5, also_try: [[25, 15, 10], [0], [-1]] }
  sample.phases[1].max_green = 20
  not_seconds = "it has to be a list of whole seconds, from 0 to 86400"
  (entry, reason) = each(
    ("[]", "it needs 3 greens, but has 0"),
    ("[20, 25]", "it needs 3 greens, but has 2"),
    ("[20, 15, 10, 0]", "it needs 3 greens, but has 4"),
    ("[25, 15, 5]", "the green of Walk is below its min_green"),
    ("[14, 21, 10]", "the green of Side is above its max_green"),
    ("[7, 7, 6]", "the cycle is 35 s, but min_cycle is 40 s"),
    ("[45, 15, 10]", "the cycle is 85 s, but max_cycle is 80 s"),
    ("[86400, 15, 86400]", "the cycle is 172830 s, but max_cycle is 80 s"),
    ("[19, 15, 10]", "the cycle is 59 s, but has to differ from 60 s by a multiple of cycle_step"),
    ("[40, 15, -10]", not_seconds),
    ("[20.5, 14.5, 10]", not_seconds),
    ("[99999999999999999999, 15, 10]", not_seconds),
    ("20", not_seconds),
    ("null", not_seconds),
  )

  expect fault_after_edit(sample, "[0]", entry) == "also_try plan 2: {reason}"
}

test "without a range, the user's plans have to fill the one cycle" {
  (walk, total) = each((9, 59), (11, 61))
  expect fault_of(Sample { also_try: [[20, 15, walk]] })
    == "also_try plan 1: the greens and gaps add up to {total} s, but the cycle is 60 s"
}

test "of the starting plan's faults, its cycle is named first, then a green, and then its total" {
  var sample = Sample { ..range_sample, cycle: each(39, 81) }
  sample.phases[1].green = 6
  expect fault_of(sample).starts_with("the cycle is {sample.cycle} s, but")
  sample.cycle = 60
  expect fault_of(sample) == "the green of Side is below its min_green"
}

test "of the faults in a user's plan, a green is named first, then the range, and then the step" {
  stepped = Sample { ..range_sample, cycle_step: 5 }
  expect fault_of(Sample { ..each(stepped, Sample {}), also_try: [[7, 6, 6]] })
    == "also_try plan 1: the green of Side is below its min_green"
  expect fault_of(Sample { ..stepped, also_try: [[7, 7, 7]] })
    == "also_try plan 1: the cycle is 36 s, but min_cycle is 40 s"
}

test "a dialogue that couldn't work is refused" {
  (dialogue, words) = each(
    (
      SampleDialogue { set_green: [step(`SET {phase}`, until: "SECONDS?"), step("20")] },
      `has to type both {phase} and {seconds}`,
    ),
    (SampleDialogue { prompt: " " }, "can't be blank"),
    (SampleDialogue { after_refusal: [" "] }, "can't be blank"),
    (SampleDialogue { run: [step("RUN\nRUN")] }, "can't have control characters"),
    (SampleDialogue { pedestrian_wait: ["WAIT"] }, "needs exactly one #"),
    (SampleDialogue { pedestrian_wait: [] }, "needs at least one pattern"),
  )

  expect dialogue_fault(dialogue).contains(words)
  expect fault_after_edit(Sample {}, `"quit"`, `"qiut"`).contains("qiut")
}

test "a damaged study is refused or read, without a panic" (position: u16, byte: u8) {
  var source = Sample {}.json().into_bytes()
  source[Int(position) % source.size] = byte
  study = Study.parse(source) catch _ { return }
  for phase in 0..study.phases.size { _ = study.steps_to_set_green(phase, 10) }
}
