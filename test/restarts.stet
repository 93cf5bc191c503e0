// Restarts the built server on data that takes most of its memory, or more than it has.
import exec
import io
import ./helpers { ask, check, drain, run, send_until_full, start, stop, with_connection }

fn main() {
  a_restart_serves_a_backlog_that_came_in_three_passes("stopped")
  a_restart_serves_a_backlog_that_came_in_three_passes("killed")
  a_limit_that_is_too_low_loses_nothing()
}

fn a_restart_serves_a_backlog_that_came_in_three_passes(ending: Literal) {
  flags: List<Text> = ["--data", ending, "--size", "1s"]
  first = start(flags, "64M")
  var count = send_until_full(350_000, i => "READING {i * 2_000} 1")
  if count == 350_000 {
    count += send_until_full(280_000, i => "READING {(i / 4 * 10 + i % 4 * 2 + 3) * 1_000} 1")
  }

  if count == 630_000 {
    force_checkpoint(ending)  // The log would make one after a minute.
    count += send_until_full(17_500, i => "READING {i * 40_000 + 1_000} 1")
  }

  with_connection(client => {
    check(ask(edit client, "WATERMARK 800000000") == "OK 800000000", "a full server seals")
  })

  if ending == "killed" { _ = exec.stop(first, :kill, 10s) } else { stop(first) }
  server = start(flags, "64M")
  with_connection(client => {
    check(ask(edit client, "STATS") == all_ready(800_000_000, count), "each window is ready")
    reports = drain(edit client, batch_size: 1_000)
    check(reports[0] == "WINDOW 0 1000 count=1 sum=1 min=1 max=1", "the oldest is first")
    check(reports.size == count, "each window is acknowledged")
  })

  stop(server)
}

fn a_limit_that_is_too_low_loses_nothing() {
  flags: List<Text> = ["--data", "million", "--size", "1s"]
  first = start(flags, "200M")
  check(send_until_full(1_000_000, t => "READING {t * 1_000} 1") == 1_000_000, "a million fit")
  with_connection(client => {
    check(ask(edit client, "WATERMARK 2000000000") == "OK 2000000000", "they're sealed")
  })

  stop(first)
  check_refusal(run(flags, "32M"))
  server = start(flags, "200M")
  with_connection(client => {
    check(ask(edit client, "STATS") == all_ready(2_000_000_000, 1_000_000), "nothing was lost")
  })

  stop(server)
}

fn check_refusal(outcome: exec.RunResult) {
  check(
    outcome.status is :exited(1) and outcome.unchecked_output.is_empty(),
    "it exits before it listens",
  )
  check(outcome.error.contains("raise STET_MEMORY"), "it says what to do")
}

fn all_ready(watermark: Int, count: Int) -> Text {
  "STATS watermark={watermark} late=0 open=0 ready={count} out=0 acknowledged=0"
}

// Logs watermarks that seal nothing, until the log has moved to its other file.
fn force_checkpoint(folder: Literal) {
  in_use = is_first_file_in_use(folder)
  var time = -1_000_000_000
  while is_first_file_in_use(folder) == in_use {
    time += send_until_full(50_000, i => "WATERMARK {time + i}")
  }
}

fn is_first_file_in_use(folder: Literal) -> Bool {
  (io.stat("{folder}/windows.0")?.size else 0) > (io.stat("{folder}/windows.1")?.size else 0)
}
