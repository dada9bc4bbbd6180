import system { FakeDisk }

with Fs, Disk, FileInfo, FileControl = FakeDisk.new()

// `signals` has the masks of those that are blocked, ignored and caught.
fn add_process(
  pid: Int,
  signals: Str,
  name: Str = "sh",
  state: Str = "S",
  parent: Int = 9,
  session: Int = 10,
  threads: Int = 1,
) {
  stat = "{pid} ({name}) {state} {parent} 8 {session} 34816 8 4194304 62 0 1 0 0 0 0 0 20 0 {threads} 0 33552 "
    + "2654208 348 18446744073709551615 1 1 1 0 0 1 {signals} 1 0 0 17 3 0 0\n"
  Fs.files["/proc/{pid}/stat"] = stat.into_bytes()
}

fn pids() -> List<Int> { started_by(10).map(process => process.pid) }

test "a process's reaction is read from SIGHUP's bit alone" {
  add_process(10, "2 4 65538")
  add_process(11, "0 1 65538")
  add_process(12, "0 0 65539")
  add_process(13, "1 0 0")
  add_process(14, "1 1 0")
  expect started_by(10).map(process => process.on_hang_up)
    == [:dies, :ignores, :listens, :listens, :ignores]
}

test "processes that have ended, or are in another session, aren't listed" {
  add_process(10, "0 0 1")
  add_process(11, "0 0 1", session: 8)
  add_process(12, "0 0 1", state: "Z")
  add_process(13, "0 0 1", state: "Z", threads: 2)  // Only its first thread has ended.
  Fs.files["/proc/14/stat"] = []
  Fs.files["/proc/15/status"] = []
  Fs.files["/proc/uptime"] = []
  expect pids() == [10, 13]
}

test "a program's name can't move it to another session" (name: Text) {
  add_process(10, "0 0 1", name: name + ") Z 9 8 8 (")
  add_process(11, "0 0 1", name: name + ") S 9 8 10 (", session: 8)
  expect pids() == [10]
}

test "there are none without /proc" { expect pids() == [] }

test "descendants are listed even if they've left the session" {
  add_process(10, "0 0 0")
  add_process(11, "0 0 1", parent: 12, session: 12)
  add_process(12, "0 0 0", parent: 10, session: 12)
  add_process(13, "0 0 1", parent: 9, session: 13)
  expect pids() == [10, 12, 11]
}

test "a child that's gone, whose pid is given as 0, has no processes" {
  add_process(10, "0 0 1", session: 0)
  expect started_by(0) == []
}

test "a process is busy while it runs or waits for a disk" {
  for pid, state in ["R", "D", "S", "T"] { add_process(10 + pid, "0 0 0", state: state) }
  expect started_by(10).map(process => process.is_busy) == [true, true, false, false]
}
