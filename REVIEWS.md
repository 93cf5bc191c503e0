# Reviews

## 2027-01-07, of 58afc5c
Three bugs, all in restarts, worst first.

### 1. A server that had room for its data restarts out of memory, and answers nobody
Start on a new folder with `STET_MEMORY=64M` and `--size 1s`. Send a backlog in three passes, as three gateways might. Each line is `READING t*1000 1`, with t rising from 0 to 699,999:

1. Every even t (350,000 readings).
2. Every odd t that doesn't end in 1 (280,000).
3. Wait 75 s, and then every 40th t from 1 (17,500).

All get `OK`, with 43 MB resident. `WATERMARK 800000000` gets `OK 800000000`, and `STATS` has `ready=647500`. Stop the server with SIGTERM, start it with the same options and limit, and send `NEXT 0`.

**Right:** `WINDOW 0 1000 count=1 sum=1 min=1 max=1`. SPEC.md says that sealed, unacknowledged windows are offered again after a restart, as do rules 6 and 7. The server held the same data under the same limit, and never said `ERR full`.

**Seen:** it prints `listening on …`, and then no connection gets a reply or an error. I waited 150 s. It doesn't exit, and keeps logging `task stopped: Memory … limit is 64 MB, with 67 MB in use`. Nothing can be acknowledged, so nothing frees memory. Two more clean restarts did the same. It also happens if the first stop is a kill. The data is intact: a higher limit serves it, and so did a kill of the stuck server and another start.

The same passes hang a restart at 200M (t below 2,200,000) and at 512M (t below 6,000,000). With readings in random order until `ERR full`, a restart took up to 46% more memory than the run had, but still answered.

### 2. After a crash, a server that can't write listens, and offers nothing
With `--size 1m`, send `READING 1 1` and `WATERMARK 60001`, and kill the server as soon as both are confirmed. Start it with the same options, unable to write to its files (`ulimit -f 0`, with SIGXFSZ ignored). Send `STATS`, and on another connection `NEXT 1000`.

**Right:** `ready=1`, and `WINDOW 0 60000 …`. Rule 13 says that such a restart doesn't need room on the disk. Those are the replies after a clean stop, or a kill 3 s later.

**Seen:** `ERR unconfirmed` and `NONE`. `SLOWEST`, and `PRODUCER` for an active name, get `ERR unconfirmed` too. The log asks for 1 MB of disk space.

I couldn't fill a real disk here, and the simulated full disk doesn't show this, though `stet doc server/wal -v` says that a full disk does the same. Rule 13 may simply promise too much.

### 3. After a clean stop, losing both log files isn't taken for damage
With `--size 1m`, send `READING 1 1`, and stop with SIGTERM. Remove windows.0 and windows.1, but leave windows.end, as a copy of the folder that was interrupted might. Start again.

**Right:** exit code 4. NOTES.md says "After a clean stop, any loss counts as damage", and losing just the larger file does give 4.

**Seen:** it listens, and `STATS` has `watermark=none` and `open=0`. It logs only the line that any new folder gets.

### For the owner to decide
README.md or NOTES.md names each of these. I tried them, and each could hurt a user.
- **After a crash, damage at the log's end undoes confirmed changes.** One flipped bit brought back an acknowledged window. Cutting the log in half lost its readings and watermark. The server started both times, with a line in its log.
- **A start that fails can still seal windows for good.** `--lateness 1ms` on a port that was in use exited with 1. Going back to `1h` left the window sealed.
- **A new folder forgets its lateness.** Started with `5s`, and restarted without the option before any change, it sealed the first minute at watermark 60001.
- **`DUPLICATE` can mean that a reading was never counted.** It's the reply to number 1 after another connection with that name has sent 2, and to a corrected `ERR too_far` reading that keeps its number after a higher one was accepted.
- **While no producer is active, any client can seal the next hour.** One watermark 58 minutes ahead made a current reading late.
- **An `ACK` can be dropped if its consumer closes without reading the replies.** `NEXT`, `NEXT`, `ACK` and a close left the window to be offered again in 40 tries of 40. With one `NEXT`, or a half close, it always counted.
- **Names can fill the server for good.** About 230,000 got `ERR full` at 64M.

### Tried, and found right
- 36,000 random requests on three connections, against a model of my own, with sliding windows, producers, kills, clean stops and changes of lateness.
- Odd numbers, text and options, and a bad line in the middle of 550,000 readings.
- Four producers at full speed through SIGTERM and kills. What was kept matched the replies and each `last`.
- 3,000 waiters served in order, 200,000 requests behind a waiting `NEXT`, and an `ACK` while 12 producers each sent readings with 86,400 windows.
- Filling and draining memory at 16M to 200M, and 450 consumers on a full server.
- A second server, a folder reached through a link or replaced while in use, and a log file that was halved, emptied or removed after a clean stop.

## 2027-01-07, a second review, of fe82838
The code is as in the review above, whose bugs I didn't try again. This one looked at a server that's full or busy. Three more bugs, worst first. None lost confirmed data.

### 1. A fast gateway can fill memory, and then the slow one can never catch up
Start on a new folder with `STET_MEMORY=32M` and `--size 1s`. Name `east` and `west`, and keep a consumer asking for windows and acknowledging them. Both gateways have the same backlog: `READING t*1000 1 t+1` for t from 0, with a `WATERMARK` after every 1,000 readings. After an error, each waits 1 s, reconnects, and resends from its `last`, as README.md says. Start `east`, and `west` 20 s later.

**Right:** `west` gets its readings in, the watermark follows it, and the consumer drains the server. Those readings are all for windows that `east` has already opened. README.md says that a window waits for the slowest gateway, and that `ERR full` lasts "until windows are acknowledged", so there has to be a way to get one.

**Seen:** `east` gets `ERR full` after about 363,000 readings. So does `west`, from its first reading or its 19th, and that closes the connection before its `WATERMARK` is run. `STATS` stays at `watermark=none late=0 open=363537 ready=0 out=0 acknowledged=0`, and the consumer gets nothing. It was still so after 3 minutes, in three runs of three.

`RETIRE west` frees it, but seals the windows without `west`'s data, which then gets `LATE 1`. In a simpler run where `east` had stopped retrying, `west` sometimes got a reading in, and a restart let one in too.

### 2. On a busy server, NEXTs make a consumer miss the deadline of the ACK behind them
Start with `--size 86400s --slide 1s --ack-timeout 5s`, and send `READING 0 1` and `WATERMARK 1001`. Consumer A sends `NEXT` and gets window -86399000, and consumer B sends `NEXT` and waits. Then 60 connections each send `READING 200000000 1` 200 times. A second later, A sends 40 `NEXT`s and `ACK -86399000` in one write.

**Right:** A gets 40 `NONE`s and `OK`, and B gets nothing. Rule 8 says that a waiting `NEXT` never makes a consumer miss the deadline of an `ACK` sent in time, within 64 KB. Under the same load, the `ACK` alone or behind one `NEXT` is answered at once.

**Seen:** A's replies take 11 to 12 s, and B gets the window, so its report is written twice. B didn't acknowledge, so the window came back to A as the answer to one of its `NEXT`s. With the default 30 s, it takes 12 such producers with a longer backlog, and 12,000 `NEXT`s (60 KB). I only saw it with windows that overlap this much.

### 3. A full server resets waiting consumers that have sent many requests
Start with `STET_MEMORY=64M --size 1s --ack-timeout 5m`. Seal 200 windows, and then send readings for new windows until `ERR full`. Have 200 consumers each take a window, and then each send 12,000 `NEXT`s (60 KB).

**Right:** they all wait, and keep their windows. Rule 8 says that nothing but an `ACK` that a consumer sends ends its wait early, and 200 is well within the 512 connections that fit.

**Seen:** 49 are reset with no `ERR` line, and their windows go to other consumers, minutes before the deadline. With 450 consumers, 336 are reset, and the log has `task stopped: Memory`. It happens at 16M and 256M too, and to waiters that hold nothing. The server carries on. It didn't happen before memory was full, or to waiters with 1,000 `NEXT`s each.

### For the owner to decide
- **A new connection can wait a long time behind producers with backlogs.** With `--size 1s`, and 2,000 connections that had each just sent 5,000 readings, a newcomer's `STATS` took 27 s. With `--size 3600s --slide 1s` and 500 of 1,000 each, it took 60 s. That's how things may stand after a restart, when a consumer or an operator has to connect too. It may just be the server library's way of holding off callers.
- **Waiting consumers can take every connection.** With 512 waiting or connected at 64M, anyone new gets `ERR busy`, and a `NEXT` can wait for ever. So the producer whose watermark would end their wait can't connect.

### Tried, and found right
- A flipped bit in each of the first 900 bytes of each file, after clean stops, kills, repeated kills and a refused start. Each gave exit code 4 or the same `STATS`, except in the last sync before a kill, as NOTES.md says.
- Folders written by the built servers from before names (a08d8bb) and before lateness changes (11e7200), after stops and kills. They open and take a new lateness. The old servers then exit with 4, and do no harm.
- A log that reached a file size limit while in use. Changes got `ERR not_saved`, and were taken again after a minute.
- SIGTERM with 30 producers of costly readings. Just the confirmed readings were kept, and each restart took about 1 s or less.
- Waits of over 5 minutes in real time, with half a line behind the `NEXT`.
- A flood of connections, which cost no waiter its place and no consumer its window, and a checkpoint with no file descriptors to spare.
- 6,000 readings at once with 100,000 windows each, `STATS` with two million windows, 100,000 windows out on one connection, and very long timeouts.
