// Why the model didn't do as it was asked, and how that's put to the user.
import ./history { Outcome }
import ./pty { PtyError }

// A model that has refused is ready if it's known to be waiting at its usual prompt.
pub type Setback = refused(words: Text, is_ready: Bool) | broke_down(Text)

pub fn Setback.outcome_of_trial(self) -> Outcome {
  match self {
    :refused(words, _) => :refused(words)
    :broke_down(reason) => :unanswered(reason)
  }
}

pub fn Setback.reason_not_opened(self) -> Text {
  match self {
    :refused(words, _) => "the model refused the opening: {words}"
    :broke_down(reason) => reason
  }
}

// Returns the setback of a reply that never reached its prompt.
pub fn Setback.of_silence(cause: PtyError, prompt: Str, reply: Str) -> Setback {
  summary = "{describe(cause)} before the prompt \"{prompt}\""
  last_line = reply.last_bytes(200).lines().last() else return :broke_down(summary)
  :broke_down("{summary}, and last printed \"{last_line.trim()}\"")
}

pub fn describe(cause: PtyError) -> Text {
  match cause {
    :not_started(reason) => "the model didn't start: {reason}"
    :ended => "the model ended"
    :timed_out => "the model ran out of time"
    :flooded => "the model printed too much"
  }
}
