# Window handoff server
This TCP server turns a stream of sensor readings into a summary for each window of time, such as each minute. *Producers* send it the readings, and *consumers* wait for finished windows and write reports from them. Each window goes to one consumer, which acknowledges it once the report is written. A window that isn't acknowledged is offered again, even after a restart.

## A first example
Build the server, and start it on a new data folder:

    stet build
    tmp/main --listen 127.0.0.1:7000 --data data --size 1m --lateness 5s

Once it says that it's listening, paste this into bash in another terminal. It acts as both a producer and a consumer, and the comments show the replies.

    exec 3<>/dev/tcp/127.0.0.1/7000
    ask() { echo "$*" >&3; head -n 1 <&3; }
    ask READING 1000 20.5    # OK
    ask READING 59999 22     # OK
    ask WATERMARK 65001      # OK 65001
    ask READING 30000 7      # LATE 1
    ask NEXT                 # WINDOW 0 60000 count=2 sum=42.5 min=20.5 max=22
    ask ACK 0                # OK
    ask STATS                # STATS watermark=65001 late=1 open=0 ready=0 out=0 acknowledged=1

Here is what happened:
1. A **reading** has a time in milliseconds and a value. The first two fell in the window from 0 to 60,000.
2. A **watermark** is a producer's word that it has sent its readings up to that time. The server goes by this, and not by its clock, to decide when a window is finished.
3. The **lateness** is extra time for readings that are delayed all the same. Here it's 5 s.
4. A window is **sealed** once the watermark is greater than its end plus the lateness. So 65,001 sealed this one, where 65,000 would have left it **open**. A sealed window never changes, so the third reading was only added to the tally of late readings.
5. A sealed window is **ready** until `NEXT` hands it to a consumer, and then it's **out**. `ACK` acknowledged this one by its start, so it will never be offered again. If the consumer had disconnected or taken too long, the window would have been ready again, ahead of newer ones.

The main rules about windows are proved, and the rest is tested. [What's proved, and what's tested](#whats-proved-and-whats-tested) says which is which.

## The options
| Option | Meaning |
|-|-|
| `--listen` | Producers and consumers connect to this address. There's no sign-in or encryption, so listen only where you trust every client. |
| `--data` | This folder holds the server's log of changes. It's `data` by default. |
| `--size` | Each window is this long. |
| `--slide` | A window starts this often, which by default is the size. A shorter slide, such as `10s`, makes sliding windows that overlap. The size has to be a multiple of the slide, and at most 100,000 slides. |
| `--lateness` | A window stays open this long past its end. It's 0s by default, or what the folder last had. |
| `--ack-timeout` | A consumer has this long to acknowledge a window. It's 30s by default. |
| `--max-ahead` | A reading or a watermark is refused if its time is more than this past the server's calendar clock, and is also greater than the server's watermark, if there is one. It's 1h by default, and `off` accepts any time. |

The data folder remembers the size and the slide, and won't open with others. It doesn't remember `--max-ahead`, and what was accepted stays after a restart, whatever that option or the clock then says.

SIGTERM stops the server cleanly. The exit code is 2 for a bad option, or a size or slide that doesn't match the data, 3 if another server has the data open, 4 if it's damaged, and 1 for any other failure.

## The protocol
Each request and each reply is a line.

| Request | Reply |
|-|-|
| `READING time value` | `OK`, or `LATE n` if n of its windows were already sealed. It still goes into the others. |
| `READING time value number` | The same, or `DUPLICATE` if the number is no greater than the producer's `last`, and then nothing changes. It needs a named connection, which may be retired. |
| `WATERMARK time` | `OK` and the server's watermark, or `OK none`. It raises an active producer's own watermark, or the server's while no producer is active. A smaller one is ignored. |
| `PRODUCER name` | `PRODUCER name watermark=W last=N`, with that producer's own watermark or `none`, and its highest accepted reading number or 0. The connection speaks for the name until it gives another, and the producer is active until it's retired, connected or not. |
| `SLOWEST` | The `PRODUCER` line of the active producer with the smallest watermark, or `NONE` if none is active. `none` is smallest, and a tie goes to the first name in byte order. |
| `RETIRE name` | As for `WATERMARK`. The server stops waiting for that producer, which keeps its watermark and its `last`. `PRODUCER name` makes it active again. |
| `NEXT`, or `NEXT ms` to wait at most that long | The oldest sealed window that isn't out, as `WINDOW start end` and its aggregates. It's `NONE` if the time runs out, the server stops, or it gives way to an `ACK` (see Writing a consumer). Consumers are served in the order that they asked. |
| `ACK start` | `OK`, once the window will never be offered again. |
| `STATS` | The server's watermark, the tally of late readings, and how many windows are open, ready, out and acknowledged. |

A time is milliseconds since 1970, in up to 15 digits, and may be negative. Windows start at multiples of the slide, and include their start but not their end.

A value is a decimal number. It may have a sign, as in `-3` or `+5`, a point at either end, as in `.5` or `5.`, and an exponent of up to three digits, as in `1e3`. It has to fit in 12 digits before the point and 6 after it, since it's never rounded. Extra zeros don't count, so `20.1000000` is accepted.

A name has 1 to 64 ASCII letters, digits, `.`, `_` or `-`, and case matters. Several connections may share one. A reading's number is from 1 to 999,999,999,999,999, and gaps are allowed.

A change is on disk before it's confirmed. If you send many requests without waiting, they share one sync of the disk. Read the replies as you go, since the server stops reading while they back up. Requests are carried out and answered in order.

### Errors
| Error | Meaning | The connection |
|-|-|-|
| `ERR not_held` | That window isn't out with this connection. Its deadline may have passed. | stays open |
| `ERR no_producer` | `RETIRE` had an unknown name, or an unnamed or retired connection sent `WATERMARK` while a producer is active. Nothing was done. | stays open |
| `ERR too_far` | The time is further ahead than `--max-ahead` allows, and nothing was done. This comes after `DUPLICATE`, and before `ERR no_producer`, `ERR not_saved` and `ERR full`. | stays open |
| `ERR not_saved` | The disk refused the change, and nothing was done. Try again. | closes, if it was a reading or `PRODUCER` |
| `ERR full` | Memory is short, so new names are refused until windows are acknowledged. So are readings, except a slow producer's (see Several producers). `STET_MEMORY=2G` sets the limit. | closes |
| `ERR unconfirmed` | A sync failed or took over 30 s. The requests that have had no reply may or may not have taken effect. | closes |
| `ERR bad_request` | The line isn't a request, a name or a number doesn't fit, or a numbered reading came on an unnamed connection. | closes |
| `ERR busy` | There's no room for this connection. | closes |

## Writing a consumer
A window belongs to the connection that received it, so keep that open in both directions until you've acknowledged it. A consumer may hold several. If it writes a report and then fails to acknowledge, another consumer gets the same window, so name each report by its window's start.

A consumer can ask for more work while it writes a report. A `NEXT` doesn't wait once an `ACK` for a window that its connection holds has arrived behind it, even with other requests between them. It gets a window if it needn't wait, and otherwise answers `NONE` and leaves the queue. The server looks through the 64 KB (65,536 bytes) after the `NEXT`, so the `ACK`'s line has to end within that. An `ACK` that it finds there before the deadline counts, however long the requests before it then take. With no `NEXT` before it, a slow disk can still delay an `ACK` past its deadline, since it waits for the requests before it to be saved.

That has one limit. The requests behind a `NEXT` are kept in a file with no name in the data folder, unless they repeat, as thousands of `NEXT`s do. If memory and the disk are both full, and hundreds of waiting consumers have each sent tens of KB that don't repeat, the server may reset some of those consumers. Their windows are then offered again.

## Several producers
A gateway is a producer, which sends the readings of the sensors behind it. Without names, the server's watermark is the largest that anyone has sent, so a fast gateway can make a slow one's readings late.

So give each gateway a name. Once each active producer has a watermark, the server's rises to the smallest of theirs, so a window waits for the slowest. Here are two, on a new folder with `--size 1m`:

    east  PRODUCER east        PRODUCER east watermark=none last=0
    west  PRODUCER west        PRODUCER west watermark=none last=0
    east  READING 1000 5 1     OK
    east  WATERMARK 130000     OK none
    west  WATERMARK 20000      OK 20000
    west  READING 30000 7 1    OK
    west  WATERMARK 60001      OK 60001

**Name them all before any sends a watermark,** which protects the last to start. The server only waits for the producers that it knows, and its watermark never falls, so one that joins behind it can have late readings. A single connection can send `PRODUCER` for each name, and then close.

**To resume after a drop or a crash,** give the name again, and resend in order all that had no reply. You can skip the readings up to `last`, but needn't:

    west  READING 61000 3 2    (the link drops before the reply)
    west  PRODUCER west        PRODUCER west watermark=60001 last=2
    west  READING 61000 3 2    DUPLICATE
    west  READING 62000 4 3    OK

The server only remembers the highest number. So send a name's readings in order, and keep counting from `last` when a gateway itself restarts. A reading that got `ERR too_far` needs a new number once a higher one has been accepted.

**A slow gateway can catch up on a full server.** A gateway is slow if it's active, and either has the smallest watermark or is behind another. Its readings are still taken for windows that exist, and it can open more from a reserve of 1,024 windows for each MB of the memory limit. Each active gateway has an equal share, so two at 32M have 16,384 each. A window goes back to the share once it's acknowledged.

**That share is a gateway's limit.** Between two of its watermarks, it shouldn't have readings in more windows than that, counting the earlier ones that its own watermark has yet to seal. So allow for size ÷ slide, and for the lateness. A gateway that keeps within it gets all of its readings in, provided that consumers acknowledge and no other gateway holds the watermark back. It may get `ERR full` on the way, and then has to wait a moment and resume.

**A gateway that has died holds up every window.** Any connection can find it, and retire it:

    SLOWEST                    PRODUCER west watermark=60001 last=3
    RETIRE west                OK 130000

## Restarts and crashes
A restart keeps all that the server had confirmed, and offers each sealed window that wasn't acknowledged.

**After a crash, leave the data folder as it is.** The server starts without anyone's approval, and can't always tell a log that was cut short, emptied or removed from a write that the crash interrupted. It starts without those records, which can bring back an acknowledged window or reopen a sealed one.

After a clean stop, a log that has lost anything makes the server exit with 4. It goes by windows.end or windows.used to tell that a whole log is missing, so copy those along with windows.0 and windows.1. To begin again with no data, remove the whole folder.

A restart with the same memory limit serves all that was accepted. If you lower the limit until the data takes over 72% of it, the server exits with 1 before it listens, says how far to raise `STET_MEMORY`, and loses nothing. It has to load the data to find that out, so a container that's too small may kill it first.

A restart needs no room on the disk after a clean stop. After a crash, it may need room for a copy of the log before it confirms anything or offers a window.

A folder from a version without names or changes of lateness opens as it is. Once you've used either on it, don't go back to that version, which takes the new records for damage.

## Changing the lateness
Restart the server with another `--lateness`, after a clean stop or a crash, and as often as you like:

    tmp/main --listen 127.0.0.1:7000 --data data --size 1m --lateness 30s

- A shorter one seals the windows that are then due, and they're offered at once.
- A longer one gives more time to the windows that are still open. **A window that's sealed stays sealed,** even an empty one, so going back doesn't undo a lateness that was too short.
- If you leave the option out, the folder keeps the lateness that it last had. A folder with no data yet remembers nothing, and gets 0s.

The change is on disk before the server listens. If it can't be saved, the server exits with 1, and the folder may have either lateness, so give the option again. If `--size` or `--slide` doesn't match, the server exits with 2, and the lateness stays as it was.

## What's proved, and what's tested
What's proved holds for every input, within the limits that are given below it. What's only tested has been tried on chosen and generated inputs. To check both, run:

    stet prove --thorough
    stet test --thorough --scripts

### Proved
Windows:
- A reading's windows are exactly those that contain its timestamp, and there are size ÷ slide of them.
- A reading that's accepted is counted once in the aggregates of each of its open windows, and in no other. The n of `LATE n` is how many were sealed, and the late tally goes up by one exactly when any was.
- The server's watermark never falls. While no producer is active, an accepted `WATERMARK` raises it to that time, or is ignored if it's smaller.
- A window is sealed exactly when the watermark is past its end plus the lateness, or it was already sealed when the lateness changed. Once it's sealed, it never reopens, and its contents never change.
- A new lateness seals just the windows that are then due, and changes no aggregate, watermark, producer or tally. No request changes the lateness. Whatever it has been, no window is sealed until the watermark has passed its end.
- A reading or a watermark gets `ERR too_far` exactly when its time is more than `--max-ahead` past the clock and greater than the server's watermark, even if memory or the disk is full. That request changes nothing. A numbered reading is first checked for being a duplicate, or having no producer's name.
- The open, ready and out counts of `STATS` are what you'd get by counting the windows one by one. Its other numbers are the server's current watermark and tallies.

Producers:
- The server's watermark never rises past that of an active producer, nor at all while one has none. Once each has one, it rises to the smallest of theirs, whether `WATERMARK`, `RETIRE` or `PRODUCER` made that so.
- Those three requests change no producer but the one that they're for, as the table of requests says. No producer is forgotten, and neither its watermark nor its `last` ever falls.
- A numbered reading gets `DUPLICATE` exactly when its number is no greater than `last`, and then nothing changes. One that's accepted makes its number the `last`, in the same record of the log, so it can't be counted again.
- `SLOWEST` gives the active producer with the smallest watermark, or the first by name in a tie.
- `ERR no_producer` is given just when the table of errors says, and changes nothing.
- `PRODUCER` with a known name never gets `ERR full`, though that producer's readings can.
- The slowest producer's reading only gets `ERR full` if the windows that it would open exceed its share, or memory was reported too short even for those. Keeping count of each share, and that there is the memory, are only tested.

Consumers:
- A window is out with one consumer at a time, and each connection is a separate consumer.
- The window that's offered is the oldest that's sealed and not out. A consumer whose turn has come gets it, provided that its seal is known to be on disk and the limit on windows out hasn't been reached. That limit is 100,000 with 400 MB of memory or more.
- Only the consumer that has a window can acknowledge it, and only before its deadline. Nothing else removes a window, and an acknowledged one never comes back.
- A window's deadline is only lifted or restarted by the connection that has it, and before it has come. That this happens just when an `ACK` is behind a `NEXT` is only tested.
- The search behind a waiting `NEXT` only stops for an `ACK` if the connection holds that window, and its deadline hasn't come. Otherwise it goes on until the wait is over, or the connection or its file fails. That it finds every such `ACK`, and that the `NEXT`s before it then give way, is only tested.
- That search takes no request away: all that it reads goes, once and in order, to the *backlog* of requests behind the `NEXT`. That the backlog gives the same bytes back depends on its file, and is only tested.
- When a connection ends, exactly its windows are taken back. Checking the deadlines takes back exactly the overdue ones.

Refusals:
- A command, which is any request but `NEXT`, is only refused if its time is too far ahead, memory was reported short, the log refused it, the window isn't held, or it lacks the producer that it needs.
- A refused command changes no window, watermark, producer or tally, and isn't logged. `ERR unconfirmed` isn't a refusal: the command may have taken effect.

The log and restarts:
- Only a command or a new lateness changes the windows, the watermark, the producers or the tallies. Each such change is written to the log once, as a record that says just what was done. No other change is written.
- A command's reply isn't sent until the log has said that it's synced, and a window isn't out until the log has said that of the change that sealed it.
- A server that has a new lateness doesn't listen until the log has said that it's synced. Telling from the options and the folder that it's new is only tested.
- Replaying the log, from its first record or from a checkpoint (a copy of the data that replaces the older records), rebuilds the same windows, seals, lateness, watermark, producers and tallies as the server had when it wrote the last record. Nothing is out after a restart, so every sealed window that wasn't acknowledged counts as ready again. Packing the data to save memory changes none of it.

### Where the proofs stop
- **They don't show that a restarted server can serve what it has rebuilt.** That it has the memory is only tested, and after a crash it can need room on the disk before it hands out a window.
- They cover carrying out a request, and not reading its line or writing its reply.
- They take `server/wal` at its word: that it keeps what it has synced, gives the records back in order, and puts a checkpoint in place of just the records before it.
- They assume that a lateness which a start finds in the log is already on disk. After a crash, the log can't promise that until the disk has room for a copy of it.
- Writing the records and replaying them are each proved. That a start hands the log to that replay, and then serves the result, is only tested.
- They say what a step does, and not that it's taken in time, such as that a waiter is woken or that the timer runs.
- Some things are checked as the server runs, and would end it if they failed. No count passes 2^63, a ready window has a reading, and a producer that was just found is still there. A window that was lent from the reserve has its borrower on record. The memory limit and the memory in use are under 2^56 bytes, and the library's sorted maps make checks of their own.
- A backlog's sizes, and that its file is as long as what was written, are also checked as it runs. A failure there would end just that connection.
- It isn't proved that a connection gives up its windows if a panic or a limit ends it.

### Only tested
- Each line is parsed correctly and run, and its reply has the right text and is sent in order.
- A shutdown keeps only the readings that it confirmed.
- A full server has room for its consumers and its known producers, and slow gateways catch up on it.
- A restart has little to replay.
- A `NEXT` gives way to an `ACK` behind it, in time, and to nothing else, even on a server that's full or busy.
- The requests behind a `NEXT` come back from the backlog unchanged, whether they were in its file or in memory.
- Waiters are woken and served in order, and the timers run for deadlines, slow lines and silent connections.
- A connection speaks for the name that it gave last, and the table of errors is right about which replies close it.
- Resends through drops and crashes are counted once, which joins the proofs about producers to those about the log.
- A shorter lateness has its windows offered at once, and a restart with the same one logs nothing.
- The options, the exit codes, `ERR full` and `ERR busy` are as this page says, and only the server's user can read the files that it makes.
- The disk keeps what was confirmed through a crash, a power failure or a fault, and damaged data is refused.

The tests compare the server with a plain model, race readings against their seal, script consumers that drop out, simulate crashes, power failures and disk faults, and run the built server at large sizes.

## Size and speed
On a small machine, one connection sent 230,000 readings a second into fixed windows. A window takes about 55 bytes of memory until it's acknowledged, and `ERR full` comes when the data takes half of the limit. So **about 10,000 windows fit in each MB** (130,000 in 16M, 650,000 in 64M), or as few as half that if they come out of order. With two million of them, a checkpoint of the log can pause the server briefly, and a restart takes about 2 s. A reading's cost grows with size ÷ slide, to 10 ms at the limit. A restart pays that again for each reading since the last checkpoint, so costly readings bring checkpoints forward: with 100,000 windows, a restart replays for about 2 s at most.

Numbered readings ran at 135,000 a second. 10,000 producers, each on its own connection and sending a watermark every second, took about a third of a core. That many connections need a memory limit of 1,280 MB or more, and a hard limit of about 14,000 open files. The memory limit is the machine's or the container's, unless `STET_MEMORY` is set. A name takes 180 to 300 bytes of it for good, even once it's retired, so a client that keeps making up names can fill the server.

Two things can keep a client out:
- **A new connection can wait many seconds behind producers that have much to send,** as they may after a restart. With 2,000 connections that had each just sent 5,000 readings, a newcomer's `STATS` took 27 s. With 3,600 windows for each reading, it took 60 s behind 500 connections that had each sent 1,000.
- **Waiting consumers can take every connection, and keep producers out.** There's room for about 8 connections for each MB of the memory limit, and anyone else gets `ERR busy`, even the producer whose watermark would end their wait. A `NEXT` can wait for ever, so run fewer consumers than that.

## The code
These files in src/ have the rules:
- **shape.stet**, **aggregate.stet** and **stream.stet** cut readings into windows, and seal them.
- **producers.stet** keeps the named producers, and finds the slowest.
- **reserve.stet** counts the windows that slow producers open on a full server.
- **horizon.stet** decides which times are too far ahead.
- **handoff.stet** and **leases.stet** decide which window is out with whom.

These make a server of them:
- **main.stet** reads the options, checks the data and starts the server.
- **protocol.stet** has the lines, and **talk.stet** runs a connection's requests and decides when to close it.
- **next.stet** decides when a `NEXT` gives way. **lookahead.stet** finds the `ACK`s behind it, and **backlog.stet** keeps the requests there out of memory.
- **state.stet** joins the rules to the log, the clock and the waiters. It has a part in state/ for each job.
- **journal.stet** has the log's records, and **restarts.stet** has the proofs about replaying them.
- **folder.stet** notices that a whole log has been lost.
- **memory.stet** shares out the memory limit, and **packing.stet** makes the data as small as it can be.

A module's own tests are beside it. Those in src/scenes/ run the whole server on a simulated network, disk and clock, and the scripts in test/ run the built server. NOTES.md has the rules that a change has to keep.
