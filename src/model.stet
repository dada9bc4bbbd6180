// One running copy of the model, and the commands that it can be given.
import ./history { Score }
import ./plan { Plan, Seconds }
import ./prompts
import ./pty { Launch, Pty, PtyError }
import ./scoring { read_report }
import ./setback { Setback, describe }
import ./study { Step, Study }

pub type Model {
  pub readonly study: Study,
  pty: Pty,

  // For proofs: the greens and cycle that the model is bound to hold. All that's assumed of a model
  // is that it keeps a value that it has taken, until that's retyped, there's a setback, or a cycle
  // is typed that the study says alters the greens. The driver's own record, `Dials`, is proved
  // right against these, so this module mustn't use that, or one slip could spoil both.
  pub readonly held: ProofOnly<List<Seconds?>>,
  pub readonly held_cycle: ProofOnly<Seconds?>,
}
  claim @held.size == @study.start.greens.size

pub spec fn holds_greens(held: [Seconds?], greens: [Seconds]) -> Bool {
  held.size == greens.size and every phase in 0..greens.size { held[phase] == greens[phase] }
}

spec fn nothing_held(phase_count: Int) -> [Seconds?] { range_list(0, phase_count).map(_ => none) }

spec fn is_unknown(model: Model) -> Bool {
  model.held_cycle is none and every green in model.held { green is none }
}

// This much green and the gaps are within the model's cycle. One that's never typed is taken to be
// the longest that the study allows.
pub spec fn fits(total_green: Int, typed_cycle: Seconds?, study: Study) -> Bool {
  total = total_green + study.start.gaps.sum()
  if not study.dialogue.types_cycle() { return total <= study.start.cycles.longest }
  typed_cycle is some(cycle) and total <= cycle
}

// Typing this green can't take the model's total over the cycle. A phase's minimum adds nothing to
// greens that keep the minimums, so it's safe whatever they are. For more, they have to be known.
spec fn keeps_total(
  held: [Seconds?],
  held_cycle: Seconds?,
  phase: Size,
  green: Seconds,
  study: Study,
) -> Bool {
  study.start.minimums.get(phase) == green
    or (held.all(known => known is not none)
      and fits(held.with_item_at(phase, some(green)).sum(known => known else 0), held_cycle, study))
}

// Starts the model, and leads it to its usual prompt.
pub fn Model.open(study: Study, launch: Launch) -> Model {
  claim before Model.play(_, steps) { steps == study.dialogue.opening }

  pty = Pty.start(launch) catch e { fail Setback.broke_down(describe(e)) }
  var model = Model {
    study,
    pty,
    held: proof_only(nothing_held(study.start.greens.size)),
    held_cycle: proof_only(none),
  }

  model.play_opening() catch setback {
    model.hang_up()
    fail setback
  }

  model
}

fn Model.play_opening(edit self) {
  dialogue = @study.dialogue
  prompt = dialogue.first_prompt else dialogue.prompt
  @pty.wait_until(shown => prompts.is_at(shown, prompt, dialogue)) catch e {
    fail Setback.of_silence(e, prompt, @pty.reply())
  }

  _ = @play(@study.dialogue.opening)
}

pub fn Model.set_green(edit self, phase: Size, green: Seconds) {
  proved require @study.start.minimums.get(phase) is some(minimum) and green >= minimum
  proved require @study.start.maximums.get(phase) is some(maximum) and green <= maximum
  proved require if @study.dialogue.checks_total {
    keeps_total(@held, @held_cycle, phase, green, @study)
  }

  claim before Model.play(_, steps) { steps == (old @study).steps_to_set_green(phase, green) }
  claim if fails { is_unknown(self) }
  claim if succeeds { Model.play returned _ and @held_cycle == old @held_cycle }
  claim if succeeds {
    every other in 0..@held.size {
      @held[other] == if other == phase { some(green) } else { (old @held)[other] }
    }
  }

  _ = @play(@study.steps_to_set_green(phase, green))
  @held = proof_only(@held.with_item_at(phase, some(green)))
}

pub fn Model.set_cycle(edit self, cycle: Seconds) {
  // A model that checks is never given a cycle that's shorter than the greens and gaps it holds.
  proved require if @study.dialogue.checks_total {
    @held.all(known => known is not none)
      and @held.sum(known => known else 0) + @study.start.gaps.sum() <= cycle
  }

  claim before Model.play(_, steps) { steps == (old @study).steps_to_set_cycle(cycle) }
  claim if fails { is_unknown(self) }
  claim if succeeds { Model.play returned _ and @held_cycle == cycle }
  claim if succeeds and not @study.dialogue.cycle_alters_greens { @held == old @held }

  _ = @play(@study.steps_to_set_cycle(cycle))
  @held_cycle = proof_only(some(cycle))
  if @study.dialogue.cycle_alters_greens { @held = proof_only(nothing_held(@held.size)) }
}

pub fn Model.run(edit self, plan: Plan) -> Score {
  // The model is never run unless it holds exactly this plan's greens and cycle.
  proved require holds_greens(@held, plan.greens)
  proved require if @study.dialogue.types_cycle() { @held_cycle == plan.cycle }

  claim before Model.play(_, steps) { steps == old @study.dialogue.run and Model.play never called }
  claim if fails { is_unknown(self) }
  claim if succeeds { @held == old @held and @held_cycle == old @held_cycle }
  claim if succeeds {
    any Model.play returned reply { read_report(reply, @study, plan) returns result }
  }

  report = @play(@study.dialogue.run)
  read_report(report, @study, plan) catch setback { @give_up(setback) }
}

// Types each step's line and waits for its prompt. Returns all of the replies.
fn Model.play(edit self, steps: [Step]) -> Text {
  dialogue = @study.dialogue
  var replies = ""
  for step in steps {
    prompt = step.until else dialogue.prompt
    var silence: PtyError? = none
    {
      @pty.type_line(step.line)
      @pty.wait_until(shown => {
        prompts.is_at(shown, prompt, dialogue)
          or prompts.has_finished_refusing(shown, steps, dialogue)
      })
    } catch e {
      silence = e
    }

    reply = @pty.reply()
    if prompts.refusal_in(reply, dialogue) is some(words) {
      is_ready = silence is none and prompts.is_surely_at_usual_prompt(reply, dialogue)
      @give_up(:refused(words, is_ready))
    }

    if silence is some(cause) { @give_up(Setback.of_silence(cause, prompt, reply)) }

    replies.add("{reply}\n")
  }

  replies
}

// Fails with the setback. After one, the model may hold what was typed, the plan before, what it
// loaded or anything else, so nothing is assumed of it any more.
fn Model.give_up(edit self, setback: Setback) -> never {
  @held = proof_only(nothing_held(@held.size))
  @held_cycle = proof_only(none)
  fail setback
}

// Asks the model to quit, so that it can release its license or its scratch files.
pub fn Model.quit(take self) {
  claim before Model.play(_, steps) { steps == @study.dialogue.quit }

  // A model that quits never shows another prompt, so a setback is what's expected here.
  _ = @play(@study.dialogue.quit) catch _ {}
  @hang_up()
}

pub fn Model.hang_up(take self) { @pty.hang_up() }
