// One running copy of the model, on a pseudo-terminal of its own. Old console programs often refuse
// to read from a pipe, or keep their prompts in a buffer when they write to one.
import exec
import io
import net
import tasks
import ./hang_up
import ./printout { Printout }
import ./row

// This only stops a model that's stuck in a printing loop from filling the memory.
const max_reply_bytes = 16 << 20

pub data Launch { command: Command, timeout: Duration, shows_dialogue: Bool = false }

pub type PtyError = not_started(Text) | ended | timed_out | flooded

// Dropping a Pty kills the model, and every process that it started.
pub type Pty {
  child: exec.Child,
  terminal: net.ConnId,
  timeout: Duration,
  shows_dialogue: Bool,
  last_typed: Text = "",
  printout: Printout = Printout(),  // what has appeared since then
}

pub fn Pty.start(launch: Launch) -> Pty {
  options = exec.Start {
    input: :terminal,
    output: :terminal,
    error: :terminal,
    group: :tree(hang_up.kill_time),  // The model may be a script that runs the real program.
    rows: 1000,                       // A large terminal keeps it from paging or wrapping a report.
    columns: row.width,
    settings: [exec.EnvVar { name: "TERM", value: "dumb" }],
  }

  // Canceling a start would kill a model that may already have taken its lock.
  if tasks.is_canceled() { fail PtyError.not_started("the run was canceled") }
  child = match tasks.uncanceled(forever, () => exec.start(launch.command, options)) {
    :started(started) => started
    :not_runnable => fail PtyError.not_started("it's missing, or isn't a program")
    :failed(cause) => fail PtyError.not_started("{cause}")
  }

  terminal = Exec.stream(child, :input) else panic("the input is a terminal")
  Pty { child, terminal, timeout: launch.timeout, shows_dialogue: launch.shows_dialogue }
}

// Types the line and presses Return.
pub fn Pty.type_line(edit self, line: Str) {
  if @shows_dialogue { io.print_error("typed | {line}") }
  @last_typed = line
  @printout.clear()
  match tasks.limit_waits(@timeout, () => Net.write(@terminal, "{line}\r")) {
    :sent => {}
    :closed | :malformed => fail PtyError.ended
    :timed_out | :canceled => fail PtyError.timed_out
  }
}

// Reads until `is_complete` accepts the reply so far.
pub fn Pty.wait_until(edit self, is_complete: fn([u8]) -> Bool) {
  tasks.limit_waits(@timeout, () => {
    while not is_complete(@reply_bytes()) { @read_more() }
  }) catch e {
    @show_reply()
    fail e
  }

  @show_reply()
}

fn Pty.read_more(edit self) {
  if @printout.text.size > max_reply_bytes { fail PtyError.flooded }
  var chunk = List<u8>()
  match Net.read(@terminal, edit chunk, 1 << 16) {
    :ok(_) => @printout.add(chunk)
    :closed | :malformed => fail PtyError.ended
    :timed_out | :canceled => fail PtyError.timed_out
  }
}

// Returns what the model has printed since the last line was typed, even if a wait failed.
pub fn Pty.reply(self) -> Text { @reply_bytes().utf8_lossy() }

fn Pty.reply_bytes(self) -> [u8] { without_echo(@printout.text.trim_end(), @last_typed.trim()) }

// The terminal or the model usually repeats what was typed, which mustn't be taken for a prompt or
// a refusal, even while it's still arriving.
fn without_echo(shown: [u8], typed: [u8]) -> [u8] {
  echo = shown.trim_start()  // The last prompt's closing space or newline may arrive late.
  if typed.starts_with(echo) { return shown[..0] }
  (first_line, some(rest)) = echo.cut('\n') else return shown
  if first_line.trim() == typed { rest } else { shown }
}

fn Pty.show_reply(self) {
  if not @shows_dialogue { return }
  for line in @reply().lines() { io.print_error("model | {line}") }
}

// Signals the model and closes its terminal, and kills it if it takes no notice.
pub fn Pty.hang_up(take self) { hang_up.end_model(@child, @terminal) }
