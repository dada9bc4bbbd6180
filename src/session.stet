// A conversation with one copy of the model.
import ./dials { Dials }
import ./history { Outcome, Score }
import ./plan { Plan, Seconds, is_same_junction }
import ./prompts
import ./pty { Launch, Pty, PtyError }
import ./scoring { read_report }
import ./setback { Setback, describe }
import ./study { Step, Study }

pub type Session {
  study: Study,
  pty: Pty,
  dials: Dials,
  pub readonly is_ready: Bool = true,  // It's known to be waiting at its usual prompt.

  // For proofs: the greens and cycle that the model is bound to hold. All that's assumed of a model
  // is that it keeps a value that it has taken, until that's retyped, there's a setback, or a cycle
  // is typed that the study says alters the greens. Only `set_green`, `set_cycle` and `run_model`
  // keep these up, and they do so without looking at `dials`.
  held: ProofOnly<List<Seconds?>>,
  held_cycle: ProofOnly<Seconds?>,
}
  claim @held.size == @dials.greens.size
  // The driver's record is right whenever it's relied on.
  claim @dials.is_in_doubt or holds_greens(@held, @dials.greens)
  claim @dials.cycle is none or @dials.cycle == @held_cycle
  // Its greens fit its cycle, unless that has just altered them, and the minimums always do.
  claim may_fit(@dials.greens.sum(), @dials.cycle, @study)
    or (@dials.is_in_doubt and (@dials.cycle is none or @study.dialogue.cycle_alters_greens))
  claim may_fit(@study.start.minimums.sum(), @dials.cycle, @study)

spec fn holds_greens(held: [Seconds?], greens: [Seconds]) -> Bool {
  held.size == greens.size and every phase in 0..greens.size { held[phase] == greens[phase] }
}

spec fn nothing_held(phase_count: Int) -> [Seconds?] { range_list(0, phase_count).map(_ => none) }

// This much green and the gaps are within the model's cycle. One that's never typed is taken to be
// the longest that the study allows.
spec fn fits(total_green: Int, typed_cycle: Seconds?, study: Study) -> Bool {
  total = total_green + study.start.gaps.sum()
  if not study.dialogue.types_cycle() { return total <= study.start.cycles.longest }
  typed_cycle is some(cycle) and total <= cycle
}

// The same, unless the cycle is still to be typed.
spec fn may_fit(total_green: Int, typed_cycle: Seconds?, study: Study) -> Bool {
  fits(total_green, typed_cycle, study) or (study.dialogue.types_cycle() and typed_cycle is none)
}

// Typing this green can't take the model's total over the cycle. A phase's minimum adds nothing to
// greens that keep the minimums, so it's safe whatever they are. For more, they have to be known.
spec fn keeps_total(
  held: [Seconds?],
  held_cycle: Seconds?,
  phase: Size,
  green: Seconds,
  study: Study,
) -> Bool {
  study.start.minimums.get(phase) == green
    or (held.all(known => known is not none)
      and fits(held.with_item_at(phase, some(green)).sum(known => known else 0), held_cycle, study))
}

pub data OpenError { reason: Text }

pub fn Session.open(study: Study, launch: Launch) -> Session {
  claim before Session.play(_, steps) { steps == study.dialogue.opening }

  pty = Pty.start(launch) catch e { fail OpenError { reason: describe(e) } }
  var session = Session {
    study,
    pty,
    dials: Dials(study.start),
    held: proof_only(nothing_held(study.start.greens.size)),
    held_cycle: proof_only(none),
  }

  session.play_opening() catch setback {
    session.pty.hang_up()
    fail OpenError { reason: setback.reason_not_opened() }
  }

  session
}

fn Session.play_opening(edit self) {
  dialogue = @study.dialogue
  prompt = dialogue.first_prompt else dialogue.prompt
  @pty.wait_until(shown => prompts.is_at(shown, prompt, dialogue)) catch e {
    fail Setback.of_silence(e, prompt, @pty.reply())
  }

  _ = @play(@study.dialogue.opening)
}

pub fn Session.try_plan(edit self, plan: Plan) -> Outcome {
  require @is_ready
  proved require is_same_junction(plan, @study.start)

  // The model is run at most once, and the result has figures just if that run gave them.
  claim Session.run_model.calls.size <= 1
  claim before Session.run_model(_, meant) { meant == plan }
  claim if result is :scored(score) { Session.run_model returned score }
  claim every Session.run_model returned score { result == :scored(score) }

  // Once a plan has been accepted, the next trial only types the greens that differ from it,
  // unless it types a cycle that alters them.
  claim if result is :scored(_) { not @dials.is_in_doubt and @dials.greens == plan.greens }
  claim before Session.set_green(_, phase, green) {
    old @dials.is_in_doubt
      or ((old @study.dialogue).types_cycle() and old @dials.cycle is none)
      or (old @dials.greens).get(phase) != green
      or (old @study.dialogue.cycle_alters_greens and Session.set_cycle returned _)
  }

  // Nor does it type the cycle, unless that differs.
  claim if result is :scored(_) and @study.dialogue.types_cycle() { @dials.cycle == plan.cycle }
  claim before Session.set_cycle(_, cycle) { cycle == plan.cycle and old @dials.cycle != cycle }
  claim Session.set_cycle.calls.size <= 1

  score = @run_plan(plan) catch setback {
    @is_ready = setback is :refused(_, true)
    return setback.outcome_of_trial()
  }

  :scored(score)
}

fn Session.run_plan(edit self, plan: Plan) -> Score {
  proved require is_same_junction(plan, @study.start)
  claim if succeeds { not @dials.is_in_doubt and @dials.greens == plan.greens }
  claim if succeeds and @study.dialogue.types_cycle() { @dials.cycle == plan.cycle }

  // These repeat claims of `try_plan`, which take far longer to prove without them.
  claim Session.set_cycle.calls.size <= 1
  claim Session.run_model.calls.size <= 1
  claim before Session.run_model(_, meant) { meant == plan }
  claim if succeeds { Session.run_model returned result }
  claim every Session.run_model returned score { succeeds and result == score }

  if @study.dialogue.types_cycle() and @dials.cycle != plan.cycle { @change_cycle(plan) }

  // If the model's greens are in doubt, only a minimum is sure not to raise its total.
  if @study.dialogue.checks_total and @dials.is_in_doubt { @change_greens(plan.minimums) }
  @change_greens(plan.greens)

  cycle = @dials.cycle
  @dials.note_asking()
  score = @run_model(plan)
  @dials.note_cycle(cycle)
  @dials.note_accepted()
  score
}

// A model might refuse a cycle that its greens don't fit, so they're made to fit first. If the
// cycle alters them, that means typing them twice, so it's only done for a model that's known to
// check.
fn Session.change_cycle(edit self, plan: Plan) {
  proved require is_same_junction(plan, @study.start) and @study.dialogue.types_cycle()
  claim if succeeds { @dials.cycle == plan.cycle and Session.set_cycle returned _ }
  claim Session.set_cycle.calls.size <= 1

  checks_total = @study.dialogue.checks_total
  keeps_greens = not @study.dialogue.cycle_alters_greens
  is_too_full = @dials.greens.sum(green => Int(green)) > plan.greens.sum(green => Int(green))
  if checks_total and (@dials.is_in_doubt or @dials.cycle is none) {
    @change_greens(plan.minimums)
  } else if is_too_full and (checks_total or keeps_greens) {
    @change_greens(plan.greens)
  }

  were_known = not @dials.is_in_doubt
  @dials.note_asking()
  @set_cycle(plan.cycle)
  @dials.note_cycle(plan.cycle)
  if were_known and keeps_greens { @dials.note_accepted() }
}

fn Session.change_greens(edit self, greens: [Seconds]) {
  proved require greens.size == @study.start.minimums.size
  proved require every phase, minimum in @study.start.minimums { greens[phase] >= minimum }
  proved require every phase, maximum in @study.start.maximums { greens[phase] <= maximum }
  proved require may_fit(greens.sum(), @dials.cycle, @study)
  proved require if @study.dialogue.checks_total {
    greens == @study.start.minimums
      or (not @dials.is_in_doubt and fits(greens.sum(), @dials.cycle, @study))
  }

  claim if succeeds { not @dials.is_in_doubt and @dials.greens == greens }
  claim @dials.cycle == if succeeds { old @dials.cycle } else { none }
  claim before Session.set_green(_, phase, green) {
    old @dials.is_in_doubt or (old @dials.greens).get(phase) != green
  }

  phases = @dials.to_retype(greens)
  cycle = @dials.cycle
  @dials.note_asking()
  for done, phase in phases {
    // A phase is either still to be typed, or both the model and the record have its green.
    invariant every other in 0..greens.size {
      phases[done..].has(other)
        or (@held[other] == greens[other] and @dials.greens[other] == greens[other])
    }

    // If they were known, they still are, and the total has stayed within the cycle.
    invariant if not old @dials.is_in_doubt {
      holds_greens(@held, @dials.greens) and may_fit(@dials.greens.sum(), cycle, @study)
    }

    invariant @held_cycle == old @held_cycle and @dials.cycle is none
    invariant every other in 0..greens.size {
      @dials.greens[other] == greens[other] or @dials.greens[other] == (old @dials.greens)[other]
    }

    @set_green(phase, greens[phase])
    @dials.note_typed(phase, greens[phase])
  }

  @dials.note_cycle(cycle)
  @dials.note_accepted()
}

fn Session.set_green(edit self, phase: Size, green: Seconds) {
  proved require @dials.is_in_doubt and @dials.cycle is none and phase < @held.size
  proved require @study.start.minimums.get(phase) is some(minimum) and green >= minimum
  proved require @study.start.maximums.get(phase) is some(maximum) and green <= maximum
  proved require if @study.dialogue.checks_total {
    keeps_total(@held, @held_cycle, phase, green, @study)
  }

  claim @dials == old @dials and if succeeds { @held_cycle == old @held_cycle }
  claim before Session.play(_, steps) { steps == (old @study).steps_to_set(phase, green) }
  claim if succeeds { Session.play returned _ }
  claim if succeeds {
    every other in 0..@held.size {
      @held[other] == if other == phase { some(green) } else { (old @held)[other] }
    }
  }

  spec before = @held
  spec cycle = @held_cycle
  @held = proof_only(nothing_held(@held.size))
  @held_cycle = proof_only(none)
  _ = @play(@study.steps_to_set(phase, green))
  @held = proof_only(before[..phase] + [some(green)] + before[phase + 1..])
  @held_cycle = proof_only(cycle)
}

fn Session.set_cycle(edit self, cycle: Seconds) {
  proved require @dials.is_in_doubt and @dials.cycle is none

  // A model that checks is never given a cycle that's shorter than the greens and gaps it holds.
  proved require if @study.dialogue.checks_total {
    holds_greens(@held, @dials.greens) and @dials.greens.sum() + @study.start.gaps.sum() <= cycle
  }

  claim @dials == old @dials
  claim before Session.play(_, steps) { steps == (old @study.dialogue).steps_to_set_cycle(cycle) }
  claim if succeeds { Session.play returned _ and @held_cycle == cycle }
  claim if succeeds and not @study.dialogue.cycle_alters_greens { @held == old @held }

  spec before = @held
  @held = proof_only(nothing_held(@held.size))
  @held_cycle = proof_only(none)
  _ = @play(@study.dialogue.steps_to_set_cycle(cycle))
  if not @study.dialogue.cycle_alters_greens { @held = proof_only(before) }
  @held_cycle = proof_only(some(cycle))
}

fn Session.run_model(edit self, plan: Plan) -> Score {
  // The model is never run unless it holds exactly this plan's greens and cycle.
  proved require holds_greens(@held, plan.greens)
  proved require if @study.dialogue.types_cycle() { @held_cycle == plan.cycle }
  proved require @dials.is_in_doubt and @dials.cycle is none
  claim @dials == old @dials
    and if succeeds { @held == old @held and @held_cycle == old @held_cycle }
  claim before Session.play(_, steps) {
    steps == old @study.dialogue.run and Session.play never called
  }

  claim if succeeds {
    any Session.play returned reply { read_report(reply, @study, plan) returns result }
  }

  spec before = @held
  spec cycle = @held_cycle
  @held = proof_only(nothing_held(@held.size))
  @held_cycle = proof_only(none)
  report = @play(@study.dialogue.run)
  score = read_report(report, @study, plan)
  @held = proof_only(before)
  @held_cycle = proof_only(cycle)
  score
}

// Types each step's line and waits for its prompt. Returns all of the replies.
fn Session.play(edit self, steps: [Step]) -> Text {
  dialogue = @study.dialogue
  var replies = ""
  for step in steps {
    prompt = step.until else dialogue.prompt
    var silence: PtyError? = none
    {
      @pty.type_line(step.line)
      @pty.wait_until(shown => {
        prompts.is_at(shown, prompt, dialogue)
          or prompts.has_finished_refusing(shown, steps, dialogue)
      })
    } catch e {
      silence = e
    }

    reply = @pty.reply()
    if prompts.refusal_in(reply, dialogue) is some(words) {
      is_ready = silence is none and prompts.is_surely_at_usual_prompt(reply, dialogue)
      fail Setback.refused(words, is_ready)
    }

    if silence is some(cause) { fail Setback.of_silence(cause, prompt, reply) }

    replies.add("{reply}\n")
  }

  replies
}

// Asks the model to quit, so that it can release its license or its scratch files.
pub fn Session.close(take self) {
  claim before Session.play(_, steps) { steps == @study.dialogue.quit }

  // A model that quits never shows another prompt, so a setback is what's expected here.
  if @is_ready {
    _ = @play(@study.dialogue.quit) catch _ {}
  }

  @pty.hang_up()
}
