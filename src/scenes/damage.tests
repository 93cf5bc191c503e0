// A start on a log that has been damaged or lost.
import bytes
import server/scenarios {
  read_file_bytes, remove_file, run_command, send_sigterm, start, write_file,
}
import server/wal
import ../journal
import ../main
import ../shape { Shape }
import ./helpers {
  Stop, launch, restart_after, run_to_exit, seal_windows, send, stop_by, wait_for_checkpoint,
  window, with_server,
}
import ./log_files { file_with, log_paths, read_log_files }

with scenarios

type Damage = changed_byte | cut_short | emptied | removed

// What a failed copy can leave of a file. The lengths reach past the header and the first record.
type Loss = nothing | removed | cut(KeptBytes)
type KeptBytes = Int where 0 <= it <= 40

fn write_log_ending_in(last: [u8]) -> u8 {
  {
    var log = wal.open_blocking("data", "windows", _ => true)
    log.append(bytes.encode(journal.Record.shape(Shape { size: 10, slide: 10 })))
    log.append(last)
    0
  } catch _ {
    1
  }
}

test "a damaged log is refused with exit code 4, and is left as it was" {
  (stop, damage) = each(
    (Stop.shutdown, Damage.changed_byte),
    (:power_failure, :changed_byte),
    (:shutdown, :cut_short),
    (:shutdown, :emptied),
    (:shutdown, :removed),
  )
  with_server(() => {
    seal_windows(2)
    expect send("ann", "NEXT\nACK 0") == "{window(0)}\nOK"
    stop_by(stop)

    // The log would escape the byte for a time of 10.
    reading = journal.Record.reading(0, 1_000_000)
    (path, whole) = file_with(reading)
    at = whole.find_bytes(bytes.encode(reading)) else panic("the file has the record")
    var damaged = copy whole
    match damage {
      :changed_byte => damaged[at + 1] ^= 1
      :cut_short => damaged.truncate(at)
      :emptied | :removed => damaged.clear()
    }

    if damage == :removed { remove_file(path) } else { write_file(path, damaged) }
    outcome = run_to_exit()
    expect outcome.exit_code == 4 and outcome.stdout == ""
    expect (read_file_bytes(path) else []) == damaged

    write_file(path, whole)
    start([])
    expect send("bo", "NEXT 0\nNEXT 0") == "{window(10)}\nNONE"
  })
}

test "after a clean stop, a folder that has lost its whole log is refused until it's put back" {
  (loss, ends_in_checkpoint) = (each(Damage.removed, :emptied), each(false, true))
  with_server("--size 1m", () => {
    expect send("producer", "READING 1 1") == "OK"
    if ends_in_checkpoint { wait_for_checkpoint() }
    send_sigterm()
    whole = read_log_files()
    for path in log_paths {
      if loss == :removed { remove_file(path) } else { write_file(path, []) }
    }

    for _ in 0..2 { expect run_to_exit("--size 1m").exit_code == 4 }

    for at, path in log_paths { write_file(path, whole[at]) }
    start([])
    expect send("ann", "STATS") == "STATS watermark=none late=0 open=1 ready=0 out=0 acknowledged=0"
  })
}

test "whatever the log's files lose after a clean stop, a start has all the data or exits with 4" (
  losses: [Loss; 2],
  ends_in_checkpoint: Bool,
) {
  with_server(() => {
    seal_windows(1)
    if ends_in_checkpoint { wait_for_checkpoint() }
    stop_by(:shutdown)
    whole = read_log_files()
    for at, path in log_paths {
      match losses[at] {
        :nothing => {}
        :removed => remove_file(path)
        :cut(size) => write_file(path, whole[at].first_items(size))
      }
    }

    stats = "STATS watermark=11 late=0 open=0 ready=1 out=0 acknowledged=0"
    for _ in 0..2 {
      server = launch()
      if server.wait_for_exit(2s) is some(code) {
        expect code == 4 and losses != [:nothing, :nothing]
      } else {
        expect send("ann", "STATS") == stats
        server.signal(:term)
        expect server.wait_for_exit(1m) == 0
        return
      }
    }

    for at, path in log_paths { write_file(path, whole[at]) }
    start([])
    expect send("ann", "STATS") == stats
  })
}

test "a folder whose server was stopped before any request still opens" {
  with_server("--size 1m", () => {
    expect send("producer", "STATS").contains(" open=0 ")
    for stop in [Stop.shutdown, :kill, :shutdown, :shutdown] {
      restart_after(stop)
      expect send("producer", "STATS").contains(" open=0 ")
    }
  })
}

test "a log that's intact, but that the server couldn't have written, counts as damaged" {
  last = each(bytes.encode(journal.Record.ack(0)), copy "not a record".bytes)
  scenarios.run(main.main, autostart: false, other_programs: _ => write_log_ending_in(last), () => {
    expect run_command("", program: "forger").exit_code == 0
    expect run_to_exit().exit_code == 4
  })
}
