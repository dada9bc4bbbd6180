// The processes that make up a copy of the model, and what Linux says that each does with a SIGHUP.
import io

pub type Reaction = dies | ignores | listens

pub type Pid = Int where it > 1

pub data Process { pid: Pid, parent: Int, session: Int, is_busy: Bool, on_hang_up: Reaction }

pub fn Process.listens(self) -> Bool { @on_hang_up is :listens }

// Returns the running processes of the session that `first` began, and their descendants.
pub fn started_by(first: Int) -> List<Process> {
  if Pid.of(first) is none { return [] }  // The system's own processes are in sessions 0 and 1.
  running = all_running()
  var found = running.filter(process => process.session == first)
  loop {
    children = running.filter(process => {
      found.any(parent => parent.pid == process.parent) and not found.has(process)
    })

    if children.is_empty() { return found }
    found += children
  }
}

// A process that can't be read about is left out, since it has just ended or is another user's.
fn all_running() -> List<Process> {
  names = io.list_names("/proc") catch _ { return [] }
  names.filter_map(name => {
    pid = try Pid.of(try name.to_int())
    stat = io.read("/proc/{pid}/stat") catch _ { return none }
    parse_stat(pid, stat)
  })
}

// The fields of /proc/PID/stat, as proc(5) numbers them.
table Field | number: Int {
  parent    | 4
  session   | 6
  threads   | 20
  blocked   | 32
  ignored   | 33
  caught    | 34
}

const sighup_bit = 1

// Returns none if the process has ended.
fn parse_stat(pid: Pid, stat: [u8]) -> Process? {
  // The second field is the program's name in parentheses, which may hold any character.
  fields = (try stat.cut_last(')').1).words().list()
  state = try fields.first()
  if state == "Z" and value_of(:threads, fields) == 1 { return none }

  // A program that blocks the signal usually has a thread or a signalfd that's waiting for it.
  listens = has_sighup(:caught, fields) or has_sighup(:blocked, fields)
  Process {
    pid,
    parent: try value_of(:parent, fields),
    session: try value_of(:session, fields),
    is_busy: state == "R" or state == "D",
    on_hang_up: if has_sighup(:ignored, fields) {
      :ignores
    } else if listens {
      :listens
    } else {
      :dies
    },
  }
}

fn value_of(field: Field, from_third: [[u8]]) -> Int? {
  (try from_third.get(field.number - 3)).to_int()
}

fn has_sighup(field: Field, from_third: [[u8]]) -> Bool {
  value_of(field, from_third) is some(signals) and (signals & sighup_bit) != 0
}
