import exec { FakeExec, FakeStreams, Script, ScriptStep, Scripts }
import sim
import system { FakeDisk }

with Exec, Scripts = FakeExec.new(), Net = FakeStreams.new()
with Fs, Disk, FileInfo, FileControl = FakeDisk.new()

fn started(steps: [ScriptStep]) -> Pty {
  Exec.register("model", Script { steps })
  Pty.start(Launch { command: exec.any_program("model"), timeout: 5s })
}

fn Pty.wait_for_prompt(edit self) { @wait_until(reply => reply.ends_with("?")) }

test "a reply is gathered from its pieces, without the echo" {
  var pty = started([
    :read_until("\r"),
    :stdout("WHAT?"),
    :sleep(1s),
    :stdout(" 2\r\nTHIS\r\n"),
    :sleep(1s),
    :stdout("NEXT? "),
    :read_to_end,
  ])

  pty.type_line("WHAT? 2")
  pty.wait_for_prompt()
  expect pty.reply() == "THIS\nNEXT?"
  expect Exec.stdin_of(0) == "WHAT? 2\r"
}

test "nothing is lost if there's no echo" {
  var pty = started([:read_until("\r"), :stdout("RUNNING\r\nNEXT? "), :read_to_end])
  pty.type_line("RUN")
  pty.wait_for_prompt()
  expect pty.reply() == "RUNNING\nNEXT?"
}

type Indent = Int where 0 <= it <= 3

test "each line of a reply is as the model printed it, with or without an echo" (
  lines: List<(Indent, u8, Indent)>,
) {
  printed = lines.map(((before, code, after)) => "{" ".repeat(before)}E{code}{" ".repeat(after)}")
  reply = (printed + ["NEXT?"]).join("\n")
  var pty =
    started([:read_until("\r"), :stdout(each("", "RUN\r\n", " RUN\r\n") + reply), :read_to_end])
  pty.type_line("RUN")
  pty.wait_for_prompt()
  expect pty.reply() == reply
}

test "the last words of a model that ends are kept" {
  var pty = started([:stdout("STOP 1\r\n")])
  expect pty.wait_for_prompt() fails :ended
  expect pty.reply() == "STOP 1"
}

test "the timeout covers the whole reply" {
  var pty = started([:sleep(3s), :stdout("."), :sleep(3s), :stdout("?"), :read_to_end])
  expect pty.wait_for_prompt() fails :timed_out
}

test "a model that ignores the hang-up is killed after two seconds" {
  sim.set_max_delay(0ms)
  began = Clock.monotonic()
  Exec.register("model", Script { steps: [:sleep(1h)], ignores_signals: true })
  Pty.start(Launch { command: exec.any_program("model"), timeout: 5s }).hang_up()
  expect Exec.signals == [:hup, :hup, :cont, :cont, :kill]
  expect Clock.monotonic() - began == 2s
}

test "a model isn't killed within a second of its last SIGHUP" {
  sim.set_max_delay(0ms)
  Exec.register("model", Script { steps: [:sleep(1h)], ignores_signals: true })
  var hang_ups = 0, last_hang_up = Clock.monotonic()
  _ = tasks.all(
    () => {
      while not Exec.signals.has(:kill) {
        looked = Clock.monotonic()
        _ = tasks.sleep(1ms)
        count = Exec.signals.count(signal => signal is :hup)
        if count > hang_ups { last_hang_up = looked }
        hang_ups = count
      }
    },
    () => Pty.start(Launch { command: exec.any_program("model"), timeout: 5s }).hang_up(),
  )

  expect hang_ups > 0
  expect Clock.monotonic() - last_hang_up >= 1s
}
