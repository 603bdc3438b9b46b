// Writes the progress lines, so that a standard error that nobody reads holds nothing else up.
import exec
import net
import system { LogRecord }
import tasks
import time

pub fn log(message: Str) {
  Log.line("{system.unquoted_line("{time.Timestamp.of(Clock.now().round_down(1s))} {message}")}")
}

// Lines only pile up while they aren't being read. Past this many, the oldest are dropped.
const max_waiting = 100_000

type Backlog { lines: Deque<LogLine> = Deque() }

locked port Waiting = Backlog { add, next }

default Waiting = Backlog {}

const added = tasks.Notify.new()

fn Backlog.add(edit self, take line: LogLine) {
  if @lines.size >= max_waiting { _ = @lines.pop_front() }
  @lines.push_back(line)
  added.wake_all()
}

fn Backlog.next(edit self) -> LogLine? { @lines.pop_front() }

// A log that never waits. It leaves its lines for `print_during`.
pub data QueuedLog {}

pub QueuedLog is Log {
  forward is_enabled
  fn line(self, line: LogLine) { Waiting.add(line) }
  fn record(self, record: LogRecord) { Waiting.add(record.text()) }
}

// Prints the queued lines while `work` runs, and then waits until the reader has taken them all.
pub fn print_during<R: Owned>(work: fn() -> R) -> R {
  stream = match Exec.standard_stream(:error) {
    :ok(conn) => some(conn)
    :failed(_) => none
  }

  result = tasks.cancel_when(work, () => {
    while added.wait_for_item(() => Waiting.next()) is :ok(line) {
      tasks.uncanceled(forever, () => print(stream, line))
    }
  })

  while Waiting.next() is some(line) { print(stream, line) }
  result
}

// Unlike the log, a write to the stream lets the other tasks run while its reader is stalled.
fn print(stream: net.ConnId?, line: LogLine) {
  if stream is some(conn) { _ = Net.write(conn, "{line}\n") } else { Log.line(line) }
}
