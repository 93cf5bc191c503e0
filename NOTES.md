# Notes

## Rules that must always hold
1. A reading goes into the windows that contain its timestamp and no others, and there are exactly size ÷ slide of them.
2. The server's watermark never moves backward. It never rises past that of an active producer, nor at all while one has none.
3. No window is handed out before it's sealed, which is when the watermark has passed its end plus the lateness that's then in use. It stays sealed and its contents never change, whatever the lateness becomes. A reading that comes too late is tallied.
4. A window is out with at most one consumer at a time.
5. A window is acknowledged at most once, and is never offered after that, even after a restart.
6. No window is lost. If its consumer disconnects or misses the deadline, or the server restarts, it's offered again, ahead of newer windows.
7. What the server has confirmed survives a restart, a crash or a power failure, whatever the clock or `--max-ahead` then says. So does a new lateness, once the server has listened with it on a folder that has data.
8. A waiting `NEXT` never makes a consumer miss the deadline of an `ACK` that it sent in time, within 64 KB after that `NEXT`. Nothing else that a consumer sends ends its wait early, or costs it its place. That holds when the server is full or busy, with one limit: if memory and the disk are both full, it may reset waiting consumers that have sent many requests that don't repeat, and their windows are offered again.
9. A time that's too far ahead leaves no trace, and a time that isn't is never refused as too far.
10. However often a numbered reading is resent, through any disconnects and crashes, it's counted at most once, and exactly once if it ever got `OK` or `LATE n`.
11. A server that listens answers. Restarted with the same options and memory limit, it serves all that it had accepted. If the data can't be served within the limit, it exits with 1 before it listens, and loses nothing.
12. A restart that doesn't change the lateness logs nothing, and after a clean stop it needs no room on the disk. After a crash, it may need room before it confirms anything or offers a window.
13. A fast producer can't keep a slower one out for good. While consumers acknowledge, a slower one that keeps within README.md's limit gets all of its readings in.

## Other rules
- A start that's killed before it listens, or exits with 1 for any reason, such as a port that's in use, may have changed the lateness. If it has, the windows that were then due are sealed for good.
- A server has one stream, and a window covers all of its readings. Each series that needs its own reports needs its own server.
- A `PRODUCER` that brings back a retired one can seal windows, if no other is active. Retiring the last active one leaves the server's watermark where it was.
- A producer's own watermark doesn't let a time past `--max-ahead`, and isn't judged again when the server's rises to it.
- A reading without a number counts twice if it's sent twice. A producer that got no reply can't tell whether it was kept.
- A reading's number is written in digits alone, with no sign.
- A restart forgets what each slow producer had borrowed, so each has its whole share again, as far as memory allows.
- A request that changes nothing never gets `ERR not_saved`. That includes `PRODUCER` for one that's active, `RETIRE` for one that's retired, and a watermark that's ignored.
- After a crash, damage in the records of the last sync counts as an interrupted write, so the server starts without them.
- A window that has no readings is never offered. A reading for it can still be late.
- If the memory limit is under 400 MB, 256 windows can be out for each MB, across all consumers. Once no more can be out, `NEXT` waits.
- An `ACK` behind a bad line still ends a `NEXT`'s wait, but isn't run, since the bad line closes the connection.
- Once an `ACK` has been found behind a `NEXT`, its window has no deadline until it's run or the connection ends. If it gets `ERR not_saved`, the timeout starts again.
- A consumer that misses a deadline stays connected, and may be given the same window again.
- A connection is closed after 5 silent minutes, or 5 minutes plus the acknowledgement timeout once it has sent `NEXT`. Waiting for a window doesn't count as silence. It's also closed if its replies have backed up and it reads none for 60 s.
- A server that starts with data in over 58% of its memory limit, after an older server or a lowered limit, has room for fewer connections until its next start, down to about half.
- A line can have up to 1,024 bytes, and has to arrive within 30 s of its first byte. That time doesn't run while a `NEXT` before it is waiting. A line that's cut off by a timeout, a disconnect or a shutdown isn't run.
- Once a shutdown has begun, a reading isn't run, even if it has a number, and closes its connection. The readings before it are confirmed if the disk syncs them within about 3 s, and then a producer can safely send the rest again.
