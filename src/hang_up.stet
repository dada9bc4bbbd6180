// Ends a copy of the model so that it can tidy up, as by releasing its license.
//
// Some models do that on SIGHUP, which has to reach them before their input ends. Others do it at
// the end of their input, or leave it to a helper, and a SIGHUP may kill those. So the signal goes
// first, to the processes that listen for it, and only goes to the rest as a last resort.
import exec
import net
import tasks
import unix { ProcessControl, SignalKind }
import ./processes { Member }

// These times count from the first SIGHUP. README.md gives them too.
const close_if_unheard = 10ms  // This lets a script die, and the kernel pass its signal on.
const close_if_idle = 250ms
const close_at_latest = 750ms
const signal_everything = 1s
pub const kill_everything = 2s

// How long a script is given to pass a SIGHUP on.
const relay_time = 100ms

// How long a busy model is given to come to rest before the first SIGHUP.
const settling_time = 100ms

// A hang-up that's under way.
data HangUp { child: exec.ChildId, terminal: net.ConnId, began: MonotonicTime }

// Returns once the model and all that it started are gone, even in a canceled task.
pub fn end_model(child: exec.Child, terminal: net.ConnId) {
  tasks.uncanceled(forever, () => {
    members = once_settled(child)
    ending = HangUp { child: child.id(), terminal, began: Clock.monotonic() }
    ending.signal_once(ending.shielded(members), to_everything: false)
    ending.hold_open(members)
    Net.close(terminal.into_owner())
    ending.signal_stragglers()
  })

  _ = exec.stop(child, :cont, kill_everything - signal_everything)  // They've had their SIGHUP.
}

// Returns the model's processes once they're all waiting. One that's still starting may not listen
// yet, and one that's between its prompt and its read may not notice a signal until the read ends.
fn once_settled(child: exec.Child) -> List<Member> {
  began = Clock.monotonic()
  var earlier = List<Member>()
  loop {
    members = processes.started_by(Exec.pid(child))
    is_settled = members == earlier and not members.any(member => member.is_busy)
    if is_settled or Clock.monotonic() - began >= settling_time { return members }
    earlier = members
    _ = tasks.sleep(1ms)
  }
}

// Returns the listeners that the first process's SIGHUP wouldn't reach. If that process dies of it,
// the kernel signals the others on its terminal.
fn HangUp.shielded(self, members: [Member]) -> List<Member> {
  first = Exec.pid(@child)
  first_survives = members.any(member => member.pid == first and member.on_hang_up is not :dies)
  members.filter(member => {
    member.listens() and member.pid != first and (first_survives or member.session != first)
  })
}

// Sends SIGHUP to the first process or to everything, and to `shielded`. A script may pass its own
// on to those, and a second could cut their tidying short. While they're paused, the two merge.
fn HangUp.signal_once(self, shielded: [Member], to_everything: Bool) {
  send(:stop, shielded)
  _ = Exec.signal(@child, :hup, to_everything)
  if shielded.is_empty() { return }

  _ = tasks.sleep(relay_time)
  send(:hup, shielded)

  // Some programs pause themselves when their child is paused.
  send(:cont, shielded + @remaining())
}

// A script can't run its trap until the program that it's stuck in has been signaled too.
fn HangUp.signal_stragglers(self) {
  if @ends_by(signal_everything - relay_time) { return }

  // A pause mustn't come out of the model's last second.
  shielded = @shielded(@remaining())
  if shielded.is_empty() and @ends_by(signal_everything) { return }
  @signal_once(shielded, to_everything: true)
}

// Waits for as long as closing the terminal might interrupt the model's tidying up. Closing it ends
// the input, makes printing fail, and sends the first process another SIGHUP.
fn HangUp.hold_open(self, members: [Member]) {
  if @ends_by(close_if_unheard) or not members.any(member => member.listens()) { return }
  if @ends_by(close_if_idle) { return }

  // If nothing has stirred, the listener may just be a script, whose model needs its input to end.
  remaining = @remaining()
  is_idle = remaining.all(now => {
    members.any(earlier => earlier.pid == now.pid and earlier.on_hang_up == now.on_hang_up)
  })

  if is_idle and remaining.any(member => not member.listens()) { return }

  _ = @ends_by(close_at_latest)
}

// Waits for the model to end. What it prints is discarded, so that a long log can't block it.
fn HangUp.ends_by(self, time: Duration) -> Bool {
  tasks.limit_waits(time - (Clock.monotonic() - @began), () => {
    var chunk = List<u8>()
    while Net.read(@terminal, edit chunk, 1 << 16) is :ok(_) { chunk.clear() }
    _ = Exec.wait_without_reaping(@child)
  })

  Exec.has_ended(@child)
}

fn HangUp.remaining(self) -> List<Member> { processes.started_by(Exec.pid(@child)) }

// This only fails for a process that has ended, or that's another user's.
fn send(signal: SignalKind, members: [Member]) {
  for member in members { _ = ProcessControl.signal(member.pid, signal) }
}
