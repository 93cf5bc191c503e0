# Reviews

## 2027-01-07, of 58afc5c
Three bugs, all in restarts, worst first.

### 1. A server that had room for its data restarts out of memory, and answers nobody
Start on a new folder with `STET_MEMORY=64M` and `--size 1s`. Send a backlog in three passes, as three gateways might. Each line is `READING t*1000 1`, with t rising from 0 to 699,999:

1. Every even t (350,000 readings).
2. Every odd t that doesn't end in 1 (280,000).
3. Wait 75 s, and then every 40th t from 1 (17,500).

All get `OK`, with 43 MB resident. `WATERMARK 800000000` gets `OK 800000000`, and `STATS` has `ready=647500`. Stop the server with SIGTERM, start it with the same options and limit, and send `NEXT 0`.

**Right:** `WINDOW 0 1000 count=1 sum=1 min=1 max=1`. SPEC.md says that sealed, unacknowledged windows are offered again after a restart, as do rules 6 and 7. The server held the same data under the same limit, and never said `ERR full`.

**Seen:** it prints `listening on …`, and then no connection gets a reply or an error. I waited 150 s. It doesn't exit, and keeps logging `task stopped: Memory … limit is 64 MB, with 67 MB in use`. Nothing can be acknowledged, so nothing frees memory. Two more clean restarts did the same. It also happens if the first stop is a kill. The data is intact: a higher limit serves it, and so did a kill of the stuck server and another start.

The same passes hang a restart at 200M (t below 2,200,000) and at 512M (t below 6,000,000). With readings in random order until `ERR full`, a restart took up to 46% more memory than the run had, but still answered.

### 2. After a crash, a server that can't write listens, and offers nothing
With `--size 1m`, send `READING 1 1` and `WATERMARK 60001`, and kill the server as soon as both are confirmed. Start it with the same options, unable to write to its files (`ulimit -f 0`, with SIGXFSZ ignored). Send `STATS`, and on another connection `NEXT 1000`.

**Right:** `ready=1`, and `WINDOW 0 60000 …`. Rule 13 says that such a restart doesn't need room on the disk. Those are the replies after a clean stop, or a kill 3 s later.

**Seen:** `ERR unconfirmed` and `NONE`. `SLOWEST`, and `PRODUCER` for an active name, get `ERR unconfirmed` too. The log asks for 1 MB of disk space.

I couldn't fill a real disk here, and the simulated full disk doesn't show this, though `stet doc server/wal -v` says that a full disk does the same. Rule 13 may simply promise too much.

### 3. After a clean stop, losing both log files isn't taken for damage
With `--size 1m`, send `READING 1 1`, and stop with SIGTERM. Remove windows.0 and windows.1, but leave windows.end, as a copy of the folder that was interrupted might. Start again.

**Right:** exit code 4. NOTES.md says "After a clean stop, any loss counts as damage", and losing just the larger file does give 4.

**Seen:** it listens, and `STATS` has `watermark=none` and `open=0`. It logs only the line that any new folder gets.

### For the owner to decide
README.md or NOTES.md names each of these. I tried them, and each could hurt a user.
- **After a crash, damage at the log's end undoes confirmed changes.** One flipped bit brought back an acknowledged window. Cutting the log in half lost its readings and watermark. The server started both times, with a line in its log.
- **A start that fails can still seal windows for good.** `--lateness 1ms` on a port that was in use exited with 1. Going back to `1h` left the window sealed.
- **A new folder forgets its lateness.** Started with `5s`, and restarted without the option before any change, it sealed the first minute at watermark 60001.
- **`DUPLICATE` can mean that a reading was never counted.** It's the reply to number 1 after another connection with that name has sent 2, and to a corrected `ERR too_far` reading that keeps its number after a higher one was accepted.
- **While no producer is active, any client can seal the next hour.** One watermark 58 minutes ahead made a current reading late.
- **An `ACK` can be dropped if its consumer closes without reading the replies.** `NEXT`, `NEXT`, `ACK` and a close left the window to be offered again in 40 tries of 40. With one `NEXT`, or a half close, it always counted.
- **Names can fill the server for good.** About 230,000 got `ERR full` at 64M.

### Tried, and found right
- 36,000 random requests on three connections, against a model of my own, with sliding windows, producers, kills, clean stops and changes of lateness.
- Odd numbers, text and options, and a bad line in the middle of 550,000 readings.
- Four producers at full speed through SIGTERM and kills. What was kept matched the replies and each `last`.
- 3,000 waiters served in order, 200,000 requests behind a waiting `NEXT`, and an `ACK` while 12 producers each sent readings with 86,400 windows.
- Filling and draining memory at 16M to 200M, and 450 consumers on a full server.
- A second server, a folder reached through a link or replaced while in use, and a log file that was halved, emptied or removed after a clean stop.
