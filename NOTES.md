# Notes

## Rules that must always hold
1. A reading goes into the windows that contain its timestamp and no others, and there are exactly size ÷ slide of them.
2. The watermark never moves backward.
3. No window is handed out before it's sealed, which is when the watermark has passed its end plus the lateness that's then in use. It stays sealed and its contents never change, whatever the lateness becomes. A reading that comes too late is tallied.
4. A window is out with at most one consumer at a time.
5. A window is acknowledged at most once, and is never offered after that, even after a restart.
6. No window is lost. If its consumer disconnects or misses the deadline, or the server restarts, it's offered again, ahead of newer windows.
7. What the server has confirmed survives a restart, a crash or a power failure, whatever the clock or `--max-ahead` then says.
8. A waiting `NEXT` never makes a consumer miss the deadline of an `ACK` that it sent in time, within 64 KB after that `NEXT`. Nothing else that a consumer sends ends its wait early, or costs it its place. That holds when the server is full or busy, with one limit: if memory and the disk are both full, it may reset waiting consumers that have sent many requests that don't repeat, and their windows are offered again.
9. A time that's too far ahead leaves no trace, and a time that isn't is never refused as too far.
10. The server's watermark never rises past that of an active producer, nor at all while one has none.
11. However often a numbered reading is resent, through any disconnects and crashes, it's counted at most once, and exactly once if it ever got `OK` or `LATE n`.
12. Once the server has listened with a new lateness on a folder that has data, the folder keeps it through any crash, until another is given.
13. A restart with the lateness that the folder already has is like any other. It logs nothing, and after a clean stop it needs no room on the disk. After a crash, it may need room before it confirms anything or offers a window.
14. A server that listens answers. Restarted with the same options and memory limit, it serves all that it had accepted. If the data can't be served within the limit, it exits with 1 before it listens, and loses nothing.
15. A fast producer can't keep a slower one out for good. While consumers acknowledge, a slower one that keeps within README.md's limit gets all of its readings in.

## Other rules
- To seal a window, the watermark has to be greater than its end plus the lateness. Being equal isn't enough.
- A start that exits with 1, or is killed before it listens, may or may not have changed the lateness. If it has, the windows that were then due are sealed for good.
- A reading that's late for only some of its sliding windows goes into those that are still open, and counts once in the late tally.
- A server has one stream, and a window covers all of its readings. Each series that needs its own reports needs its own server.
- While no producer is active, the server's watermark is the largest that it has accepted from anyone. So a fast client with no name can make a slow one's readings late.
- A `PRODUCER` that brings back a retired one can seal windows, if no other is active. Retiring the last active one leaves the server's watermark where it was.
- `ERR too_far` compares a time with the server's watermark, and never with a producer's own. A producer's watermark isn't judged again when the server's rises to it.
- A reading without a number counts twice if it's sent twice. A producer that got no reply can't tell whether it was kept.
- A reading's number is written in digits alone, with no sign.
- A producer's name is never forgotten, even once it's retired. So a client that keeps making up names can fill the server for good.
- Memory is short for a new name just when it's short for a reading from an unnamed connection.
- A restart forgets what each slow producer had borrowed, so each has its whole share again, as far as memory allows.
- A request that changes nothing never gets `ERR not_saved`. That includes `PRODUCER` for one that's active, `RETIRE` for one that's retired, and a watermark that's ignored.
- After a crash the server starts without anyone's approval, and without any records that its log has lost from its end. Damage in the records of the last sync counts as such a loss. After a clean stop, any loss counts as damage.
- A window that has no readings is never offered. It's sealed like any other, so a reading for it can still be late.
- A sealed window isn't offered until the watermark that sealed it is on disk.
- At most 100,000 windows are out at once, across all consumers, or 256 for each MB of a memory limit that's under 400 MB. Beyond that, `NEXT` waits.
- An `ACK` behind a bad line still ends a `NEXT`'s wait, but isn't run, since the bad line closes the connection.
- Once an `ACK` has been found behind a `NEXT`, its window has no deadline until it's run or the connection ends. If it gets `ERR not_saved`, the timeout starts again.
- A consumer that misses a deadline stays connected, and may be given the same window again.
- A connection is closed after 5 silent minutes, or 5 minutes plus the acknowledgement timeout once it has sent `NEXT`. Waiting for a window doesn't count as silence.
- A connection is closed if its replies have backed up and it reads none for 60 s.
- There's room for about 8 connections for each MB of the memory limit. A server that starts with data in over 58% of the limit, after an older server or a lowered limit, has room for fewer until its next start, down to about half.
- A consumer that holds a window may have the requests behind its `NEXT` kept in a file with no name, in the data folder. Requests that repeat, as thousands of `NEXT`s do, need no file.
- A line can have up to 1,024 bytes, and has to arrive within 30 s of its first byte. That time doesn't run while a `NEXT` before it is waiting.
- A line that's cut off by a timeout, a disconnect or a shutdown isn't run.
- Once a shutdown has begun, a reading isn't run, even if it has a number, and closes its connection. The readings before it are confirmed if the disk syncs them within about 3 s, and then a producer can safely send the rest again.
- The exit code is 2 for a bad option, or a size or slide that doesn't match the data, 3 if another server has the data open, 4 if it's damaged, and 1 for any other failure.
