// Makes the log's checkpoints, so that a restart has little to replay.
part of state

// A checkpoint is made once the readings since the last one come to this many window updates, and
// this many for each window or producer. Saving one costs about ten updates.
const min_updates_per_checkpoint = 1_000_000
const updates_per_saved_record = 100

fn State.dump(self, checkpoint: wal.Checkpoint) {
  claim before journal.dump(stream, _) { identical(stream, @handoff.stream) }
  claim journal.dump.calls.size == if @is_log_empty { 0 } else { 1 }

  if not @is_log_empty {
    journal.dump(@handoff.stream, encoded => {
      claim wal.Checkpoint.put(record: encoded) called and wal.Checkpoint.put.calls.size == 1

      checkpoint.put(encoded)
    })
  }
}

// Syncs the log and makes its checkpoints, until it's canceled.
pub fn run_log_writer() {
  wal.run_writer(
    checkpoint => {
      Shared.dump(checkpoint)
      true
    },
    encoded => journal.decode(encoded) is not none,
  )
}

fn State.added_count(self) -> u64 { @handoff.stream.added_count }

// Whether the readings after the first `covered` take much longer to replay than a checkpoint
// would.
fn State.is_replay_slow(self, covered: u64) -> Bool {
  updates = (i128(@added_count()) - covered) * @handoff.stream.shape.overlap()
  records = i128(@handoff.stream.windows.size) + @handoff.stream.producers.known.size
  updates >= min_updates_per_checkpoint and updates >= records * updates_per_saved_record
}

// Runs until it's canceled. The log times its own checkpoints by its size and age, and doesn't know
// that one short record can update 100,000 windows.
pub fn keep_replay_short() {
  var covered: u64 = 0
  while tasks.sleep(1s) is :woke {
    if not Shared.is_replay_slow(covered) { continue }
    covered = Shared.added_count()
    _ = wal.checkpoint_now()  // If it fails, the next try comes after as many readings again.
  }
}
