// Reads the options, and starts the server. README.md describes them and the protocol.
import cli
import net
import system
import tasks
import server/config
import server/listener
import server/wal
import ./folder as data_folder
import ./horizon { MaxAhead }
import ./journal
import ./memory
import ./shape { Lateness, Length, Shape, max_overlap }
import ./state { Shared, State }
import ./stream { Stream }
import ./talk

// Records reach the log only by way of the functions that have claims about them.
claim never uses wal.write except [journal.write]
claim never uses journal.write except [State.log]
claim never uses wal.Checkpoint.put except [State.dump]

// Only a connection can run a command, take a window or move a deadline, so its claims cover them
// all.
claim never uses Shared.run except [talk.handle_connection]
claim never uses Shared.offer except [talk.handle_connection]
claim never uses Shared.lift_deadline except [talk.handle_connection]
claim never uses Shared.restart_deadline except [talk.handle_connection]

// The lateness only changes by way of the function that waits for the disk.
claim never uses Shared.set_lateness except [state.save_lateness]

// A seal only counts as saved once the log has been synced.
claim never uses Shared.mark_saved except [state.wait_until_saved]

// Cuts readings into time windows, and hands each sealed window to one consumer.
data Options is cli.Cli {
  listen: net.Address,               // where producers and consumers connect
  data: cli.File?,                   // the folder that holds the log (data by default)
  size: Duration,                    // the length of a window
  slide: Duration?,                  // the time between two windows' starts (--size by default)
  lateness: Duration?,               // how long a window is open past its end (as before, or 0s)
  ack_timeout: Duration = 30s,       // how long a consumer has to acknowledge a window
  max_ahead: MaxAhead = :limit(1h),  // how far past the clock a time may be, or off
} where ack_timeout >= 1ms, "--ack-timeout has to be at least 1ms"

fn Options.shape(self) -> Shape {
  size = Length.of(whole_ms(@size)) else fail invalid("--size is out of range")
  slide = Length.of(whole_ms(@slide else @size)) else fail invalid("--slide is out of range")
  lateness =
    Lateness.of(whole_ms(@lateness else 0s)) else fail invalid("--lateness is out of range")
  if size % slide != 0 { fail invalid("--size has to be a multiple of --slide") }
  if size / slide > max_overlap { fail invalid("--size can be at most {max_overlap} slides") }
  Shape { size, slide, lateness }
}

// Returns the lateness that was given, if the folder has data and another lateness.
fn Options.new_lateness(self, saved: Shape?) -> Lateness? {
  if @lateness is none { return none }
  given = @shape().lateness
  if given == (try saved).lateness { none } else { given }
}

fn whole_ms(duration: Duration) -> Int {
  if Duration.from_ms(duration.ms()) != duration {
    fail invalid("--size, --slide and --lateness have to be whole milliseconds")
  }

  duration.ms()
}

fn invalid(message: LogLine) -> cli.Error { cli.invalid("handoff", message) }

// Returns false if the server couldn't start.
fn serve(
  address: net.Address,
  folder: Path,
  ack_timeout: Duration,
  new_lateness: Lateness?,
) -> Bool {
  claim before listener.serve() {
    if new_lateness is some(lateness) { state.save_lateness(lateness) returned true }
  }

  claim if new_lateness is none { state.save_lateness never called }

  if new_lateness is some(lateness) and not state.save_lateness(lateness) {
    Log.line("the new lateness couldn't be saved")
    return false
  }

  // Without this, a server that keeps being killed would have a longer log to replay each time.
  if wal.is_checkpoint_due() { _ = wal.checkpoint_now() }

  listener.serve(
    address.host,
    address.port,
    talk.options_beside_data(),
    port => Console.line("listening on {address.line_with_port(port)}"),
    connection => talk.handle_connection(edit connection, ack_timeout, folder),
    talk.send_goodbye,
    background: () => {
      _ = tasks.all(
        state.enforce_deadlines, state.release_saved_windows, state.keep_replay_short,
        state.pack_when_due,
      )
    },
  )
}

// Replays the log into `restored`, which stays none if the folder has no data.
fn open_log(folder: Path, edit restored: Stream?) -> wal.Writer {
  var budget = memory.ReplayBudget.new()
  log = wal.open(folder, data_folder.log_name, encoded => {
    if edit restored is some(stream) { budget.pack_if_over(edit stream) }
    journal.restore(edit restored, encoded)
  })

  if edit restored is some(stream) { memory.pack_after_replay(edit stream) }
  log
}

// Under another size or slide, the saved windows would have other starts and ends.
fn check_same_windows(shape: Shape, saved: Shape?) {
  if saved is some(before) and not before.has_same_windows(shape) {
    fail invalid("the data needs --size {before.size}ms --slide {before.slide}ms")
  }
}

fn check_data_fits() {
  needed = memory.larger_limit_needed() else return
  fail config.exit_error(
    1,
    "the data doesn't fit in memory: raise STET_MEMORY to {needed}M or more",
  )
}

// The exit code is 2 for a bad option, 3 if the data is in use, 4 if it's damaged, and 1 for any
// other failure.
fn main() {
  system.private_file_modes()  // so that this machine's other users can't read what it saves
  options = cli.read<Options>("handoff")
  shape = options.shape()
  folder: Path = options.data?.path() else "data"
  data_folder.check_for_lost_log(folder)
  var restored: Stream? = none
  var log = open_log(folder, edit restored)
  check_same_windows(shape, restored?.shape)
  check_data_fits()
  new_lateness = options.new_lateness(restored?.shape)

  with wal.Wal = edit log {
    with Shared = State(shape, restored, options.ack_timeout, options.max_ahead) {
      (has_listened, has_data) = tasks.cancel_when(
        () => (
          serve(options.listen, folder, options.ack_timeout, new_lateness),
          state.has_saved_data(),
        ),
        state.run_log_writer,
      )
      if not has_listened { tasks.quit(1) }
      if has_data { data_folder.note_data(folder) }
    }
  }
}
