// Ends a copy of the model so that it can tidy up, as by releasing its license.
//
// Some models do that on SIGHUP, which has to reach them before their input ends. Others do it at
// the end of their input, or leave it to a helper, and a SIGHUP may kill those. So the signal goes
// first, to the processes that listen for it, and only goes to the rest as a last resort.
//
// The stages are numbered as in README.md's table, under "How a session ends".
import exec
import net
import tasks
import unix { ProcessControl, SignalKind }
import ./processes { Process, started_by }

// These times count from the first SIGHUP.
const close_time_if_unheard = 10ms  // This lets a script die, and the kernel pass its signal on.
const close_time_if_idle = 250ms
const latest_close_time = 750ms
const last_signal_time = 1s
pub const kill_time = 2s

// How long a busy model is given to come to rest before the first SIGHUP.
const max_settling_wait = 100ms

// How long a listener is paused, while a script may be passing a SIGHUP on to it.
const pause_length = 100ms

// A hang-up fits well within this. Beyond the kill time, it takes a moment for the model to settle
// beforehand, and for what's killed to go.
pub const time_needed = kill_time + 1s

// A hang-up that's under way.
data HangUp {
  child: exec.ChildId,
  terminal: net.ConnId,
  began: MonotonicTime,
  at_start: List<Process>,  // the model's processes, as they were before any signal
}

// Returns once the model and all that it started are gone, even in a canceled task.
pub fn end_model(child: exec.Child, terminal: net.ConnId) {
  tasks.uncanceled(forever, () => {
    at_start = wait_to_settle(child)
    ending = HangUp { child: child.id(), terminal, began: Clock.monotonic(), at_start }
    ending.signal_first_and_listeners()
    ending.close_terminal()
    ending.signal_all_left()
  })

  // Stage 5: kill what's left. It has had its SIGHUP, so the signal that `stop` sends is harmless.
  _ = exec.stop(child, :cont, kill_time - last_signal_time)
}

// Returns the model's processes once they're all waiting. One that's still starting may not listen
// yet, and one that's between its prompt and its read may not notice a signal until the read ends.
fn wait_to_settle(child: exec.Child) -> List<Process> {
  began = Clock.monotonic()
  var earlier = List<Process>()
  loop {
    current = started_by(Exec.pid(child))
    is_settled = current == earlier and not current.any(process => process.is_busy)
    if is_settled or Clock.monotonic() - began >= max_settling_wait { return current }
    earlier = current
    _ = tasks.sleep(1ms)
  }
}

// Stages 1 and 2.
fn HangUp.signal_first_and_listeners(self) {
  listeners = @unreached_listeners(@at_start)
  pause(listeners)
  _ = Exec.signal(@child, :hup, group: false)
  @signal_and_resume(listeners)
}

// Stage 3. This ends the input, makes printing fail, and sends the first process another SIGHUP.
fn HangUp.close_terminal(self) {
  @wait_while_tidying()
  Net.close(@terminal.into_owner())
}

// Waits for as long as closing the terminal might interrupt the model's tidying up.
fn HangUp.wait_while_tidying(self) {
  @discard_output_until(close_time_if_unheard)
  if @has_ended() or not @at_start.any(process => process.listens()) { return }

  @discard_output_until(close_time_if_idle)
  if @has_ended() or @may_need_input_to_end() { return }

  @discard_output_until(latest_close_time)
}

// If nothing has stirred, the listener may just be a script, whose model needs its input to end.
fn HangUp.may_need_input_to_end(self) -> Bool {
  remaining = @remaining()
  is_idle = remaining.all(now => {
    @at_start.any(earlier => earlier.pid == now.pid and earlier.on_hang_up == now.on_hang_up)
  })

  is_idle and remaining.any(process => not process.listens())
}

// Stage 4. A script can't run its trap until the program that it's stuck in has been signaled too.
fn HangUp.signal_all_left(self) {
  // A pause mustn't come out of the model's last second, so if one is needed, this begins early.
  @discard_output_until(last_signal_time - pause_length)
  if @has_ended() { return }

  listeners = @unreached_listeners(@remaining())
  if listeners.is_empty() {
    @discard_output_until(last_signal_time)
    if @has_ended() { return }
  }

  pause(listeners)
  _ = Exec.signal(@child, :hup, group: true)
  @signal_and_resume(listeners)
}

// Returns the listeners that the first process's SIGHUP wouldn't reach. If that process dies of it,
// the kernel signals the others on its terminal.
fn HangUp.unreached_listeners(self, among: [Process]) -> List<Process> {
  first = Exec.pid(@child)
  first_survives = among.any(process => process.pid == first and process.on_hang_up is not :dies)
  among.filter(process => {
    process.listens() and process.pid != first and (first_survives or process.session != first)
  })
}

// A script may pass its own SIGHUP on to a listener, and a second could cut its tidying short.
// While the listener is paused, the two merge into one.
fn pause(listeners: [Process]) { send(:stop, listeners) }

fn HangUp.signal_and_resume(self, paused: [Process]) {
  if paused.is_empty() { return }
  _ = tasks.sleep(pause_length)
  send(:hup, paused)

  // Some programs pause themselves when their child is paused.
  send(:cont, paused + @remaining())
}

// Waits until that time, or until the model ends. It reads the terminal meanwhile, so that a long
// log can't block the model.
fn HangUp.discard_output_until(self, time: Duration) {
  tasks.limit_waits(time - (Clock.monotonic() - @began), () => {
    var chunk = List<u8>()
    while Net.read(@terminal, edit chunk, 1 << 16) is :ok(_) { chunk.clear() }
    _ = Exec.wait_without_reaping(@child)
  })
}

fn HangUp.has_ended(self) -> Bool { Exec.has_ended(@child) }

fn HangUp.remaining(self) -> List<Process> { started_by(Exec.pid(@child)) }

// This only fails for a process that has ended, or that's another user's.
fn send(signal: SignalKind, targets: [Process]) {
  for process in targets { _ = ProcessControl.signal(process.pid, signal) }
}
