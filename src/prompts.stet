// Spots prompts, questions and refusals in what the model has printed.
import ./study { Dialogue, Step }

// Returns whether the model's output so far ends with this prompt or question.
pub fn is_at(shown: [u8], prompt: Str, dialogue: Dialogue) -> Bool {
  before = shown.trim_end().strip_suffix(prompt.trim()) else return false
  not dialogue.exact_prompts or before.trim_end_chars(" ").last() is none | some('\n')
}

// Returns the first line that has a phrase of refusal.
pub fn refusal_in(shown: [u8], dialogue: Dialogue) -> Text? {
  line = try shown.split('\n')
    .first_where(line => dialogue.refusals.any(phrase => line.contains(phrase)))
  line.trim().utf8_lossy()
}

// A refusal may cut the steps short, or be followed by a question, so any prompt can end it.
pub fn has_finished_refusing(shown: [u8], steps: [Step], dialogue: Dialogue) -> Bool {
  is_at_any_prompt(shown, steps, dialogue) and refusal_in(shown, dialogue) is not none
}

fn is_at_any_prompt(shown: [u8], steps: [Step], dialogue: Dialogue) -> Bool {
  is_at(shown, dialogue.prompt, dialogue)
    or steps.any(step => step.until is some(question) and is_at(shown, question, dialogue))
    or is_at_question_after_refusal(shown, dialogue)
}

fn is_at_question_after_refusal(shown: [u8], dialogue: Dialogue) -> Bool {
  dialogue.after_refusal.any(question => is_at(shown, question, dialogue))
}

// After a refusal, the model may ask something that the steps don't expect, and would take the next
// command for the answer. A question such as "TRY AGAIN?" may end as the usual prompt "?" does, so
// here the prompt has to be the whole line.
pub fn is_surely_at_usual_prompt(reply: Str, dialogue: Dialogue) -> Bool {
  reply.lines().last()?.trim() == dialogue.prompt.trim()
    and not has_ambiguous_prompt(dialogue)
    and not is_at_question_after_refusal(reply, dialogue)
}

// Returns whether a question partway through a trial's steps can look just like the usual prompt.
fn has_ambiguous_prompt(dialogue: Dialogue) -> Bool {
  shows_prompt_partway(dialogue.set_green, dialogue)
    or shows_prompt_partway(dialogue.run, dialogue)
    or (dialogue.set_cycle is some(steps) and shows_prompt_partway(steps, dialogue))
}

fn shows_prompt_partway(steps: [Step], dialogue: Dialogue) -> Bool {
  if steps.is_empty() { return false }
  earlier = steps[..steps.size - 1]
  earlier.any(step => is_at(dialogue.prompt, step.until else dialogue.prompt, dialogue))
}
