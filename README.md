# Which Word Was Being Read

A server for reading studies. Eye trackers stream gaze to it over UDP, and the experiment sends word positions and trial markers over TCP. It separates steady looks from jumps and blinks, assigns them to lines despite vertical drift, and saves each word's first-pass time, skips and return visits. It also flags the trials that were too poorly tracked to use, and compares regions of several words between a study's conditions.

## Running it

    stet build
    TOKENS=lab:change-this-lab-token TRACKERS=booth:change-this-booth-token \
      tmp/main --listen 127.0.0.1:7000 --udp 127.0.0.1:7001

`TOKENS` is for the experiment and the researchers, and `TRACKERS` names the trackers. Each is a list of `name:token`, with commas between. Make the tokens random. Nothing is encrypted, so keep the server on the lab's own network. Results are saved in `--data` (./data by default). `--radius` is how far gaze may stray within a steady look (15 pixels by default): set it to about one letter's width.

This Python plays both the experiment and the tracker:

```python
import socket

lab = socket.create_connection(("127.0.0.1", 7000))
lab.sendall(b"""LOGIN change-this-lab-token
TEXT horse 5
100 100 190 130 The
200 100 290 130 horse
300 100 390 130 raced
100 160 190 190 and
200 160 290 190 fell.
OPEN ann booth 100 named
BEGIN ann horse 0
""")
replies = lab.makefile()
for _ in range(4): replies.readline()

# Five looks of 200 ms each, which drift down by two thirds of a line.
looks = ["150 120", "350 135", "150 205", "250 215", "350 155"]
samples = "".join(f"{t} {looks[t // 200]}\n" for t in range(0, 1000, 10))
tracker = socket.socket(type=socket.SOCK_DGRAM)
tracker.sendto(f"change-this-booth-token ann\n{samples}".encode(), ("127.0.0.1", 7001))

lab.sendall(b"END ann 1000\nWORDS ann 1\n")
for _ in range(7): print(replies.readline(), end="")
```

    OK 1 usable 100
    OK 5 usable 100
    1 fixated 200 200 1 0 The
    2 skipped - 0 0 0 horse
    3 fixated 200 400 2 1 raced
    4 fixated 200 200 1 0 and
    5 fixated 200 200 1 0 fell.

## The protocol
Times are milliseconds **on the tracker's clock**, in markers too. Positions are pixels from the screen's top left. Both may have decimals. Names have up to 64 letters, digits, `-`, `_` and `.`. Trials, lines and words are numbered from 1.

**UDP.** A datagram's first line is the tracker's token, which may be followed by a space and a session's name. If it is, the datagram is dropped unless that's the session open on that tracker. Each other line is `time x y`, or `time . .` if the eye wasn't seen. A position that rounds to `0 0`, or has a coordinate that rounds to -32768, means the same as `. .`. Datagrams may be lost, repeated or reordered. There's no reply. If the tracker's clock is seen to go back, its samples so far are dropped.

**TCP.** A request is a line, and the reply is `OK …` or `ERR word explanation`. Every write is safe to send again straight away, and is on disk before its `OK`. The connection is closed after `ERR login`, `ERR unknown` or `ERR down`.

| Request | What it does | Reply |
|-|-|-|
| `LOGIN token` | Has to come first. | `OK` |
| `TEXT name n` | Defines a text. Then send `n` lines of `left top right bottom word`, in reading order. | `OK lines` |
| `REGIONS study text item condition n` | Puts a text in a study, before or after its trials. Then send `n` lines of `first last region`: two word numbers, inclusive, and a name. | `OK n` |
| `OPEN session tracker rate` | Starts a volunteer's session, and closes the tracker's last one. `rate` is its samples a second, from 30 to 10,000. | `OK` |
| `OPEN session tracker rate named` | The same, but the session takes only datagrams that name it. Sending an `OPEN` again with `named` added or removed is `ERR exists`. | `OK` |
| `STATUS session` | Shows whether samples are arriving. It counts those that are held, so not repeats. The time is the last to arrive, leaving out a named session's repeated datagrams. | `OK samples latest-time` |
| `BEGIN session text time` | Marks the start of a trial. | `OK trial` |
| `END session time` | Marks its end, waits up to 2 s for its last samples, and analyzes it. | `OK trial verdict tracked%` |

These reply with `OK n`, and then `n` lines. A `-` stands for none.

| Request | Each line |
|-|-|
| `SESSIONS` | `session tracker rate ended-trials idle`, or `running` for the last |
| `TRIALS session` | `trial text start end verdict tracked%` |
| `UNUSABLE` | `session trial verdict tracked%` |
| `WORDS session trial` | `number status first-pass total looks returns word`. The first line is `OK n verdict tracked%`. |
| `LOOKS session trial` | `start end x y line word`, with `x` and `y` as the tracker gave them |
| `GAPS session trial` | `start end blink`, or `lost` for the last |
| `TABLE study` | `session trial item condition verdict region status first-pass go-past path regressed total returns` |
| `MEANS study` | `condition region fixated skipped first-pass clear go-past regressed` |

A word's **status** says what happened when the reader first came to it:
- `fixated`: it was looked at before any later word.
- `doubtful`: the same, but tracking was lost around then, so its first-pass time may be wrong.
- `skipped`: the eye was seen to jump over it.
- `unknown`: tracking was lost when it was passed, or may have been.
- `unreached`: the trial ended first.

**Returns** are the visits to a word other than its first pass, so they include coming back to a skipped word. A trial's **verdict** is `usable`, `lost` (over a quarter of its time wasn't tracked, or the text has two or more lines and over 500 ms of the trial's first second wasn't, blinks included), `unsteady` (under half was steady looks) or `off_text` (over a quarter of its looks were off the text). NOTES.md has the other thresholds.

**A look's line is a guess,** which is made from the whole reading. One or two looks that are out of place don't move the reading that carries on after them. If they're over half a line above or below the text, they get no word, unless they end the trial and could be a slip in the drift. On lines 60 pixels apart, this much has been tested:
- **Scatter:** looks that land high or low with a standard deviation of 10 pixels, and by at most 29. At most 10 trials in 500 have five or more looks on the wrong line, even with rereading and a slant of up to 36 pixels.
- **Slant:** up to 45 pixels either way across the text, with the reader going back from any word to any other.
- **Other drift,** without scatter: a start that's up to two lines off, a growth of 45 pixels a line, and a slip of 25 pixels on every line.

**Beyond those, a `usable` trial can have looks on the wrong lines,** with no warning. So can a long stay at something that's within about a line of the text, so keep prompts further away.

A loss at the start that's too short to make the trial `lost` can mislead too. If the drift is over half a line when the reader is first seen, the looks may all go to the wrong line, in a trial that's called `usable`.

A **flicker** is a gap of 10 ms or less, whether its samples were missing or had no eye. Each gap is judged alone, and one that touches the trial's start or end is never a flicker. Nobody reads a word that quickly, so a flicker leaves a word `skipped` or `unreached`, as it would be without that gap, and regions follow. Nor does it stop a sweep that fell short from being recognized, so that look still gets no word. A look carries on through a flicker, even one just after a spike, which is one sample that's somewhere else. But **a look that a flicker shortens to under 50 ms may be missed,** and its word called `skipped`.

**A word that was being passed during a flicker is still `unknown`,** since a word passed during lost tracking is never called skipped. That's from the end of the last look at an earlier word, or else the trial's start, until the first look at a later one. If the trial's first look is beyond the word, it's until the eye is at another word. Flickers also count like any gap in `GAPS`, the tracked percentage, the verdict and whether a word is `doubtful`. Trials that an earlier version saved keep their answers.

The limits are 2,000 words in a text, 2,000 trials in a session, 10,000 sessions, 100,000 texts and 100,000 `REGIONS` definitions. Each tracker's latest 600,000 samples are held in memory, so a longer trial loses its start, and a restart loses the running trial's samples so far. Either counts as lost tracking. An `END` can't be undone.

## Studies
A study divides each of its texts into regions, which must be in reading order, inside the text, not overlapping and differently named. They may span lines and leave words out. A definition can be sent again but not changed, though another study may divide the same text differently. This carries on from the Python above:

```python
lab.sendall(b"""REGIONS garden horse item1 hard 3
1 2 subject
3 4 verb
5 5 end
TABLE garden
MEANS garden
""")
for _ in range(9): print(replies.readline(), end="")
```

    OK 3
    OK 3
    ann 1 item1 hard usable subject fixated 200 200 clear 0 200 0
    ann 1 item1 hard usable verb fixated 400 400 clear 0 600 1
    ann 1 item1 hard usable end fixated 200 400 clear 1 200 0
    OK 3
    hard end 1 0 200 1 400 1
    hard subject 1 0 200 1 200 0
    hard verb 1 0 400 1 400 0

Ann went back from "fell." to "raced". So `end` regressed, and that look counts toward its go-past time, and toward the total of `verb` as a return.

`TABLE` has a line for each region of every ended trial on the study's texts, usable or not, by session, trial and reading order.
- **Status, first-pass, total and returns** are as for a word, as if the region were one word. But a single look with no word, between looks in the region on different lines, doesn't end a visit and adds no time. It's usually a sweep that fell short.
- **Go-past** is the time of all looks that have a word, from entering the region until the first look beyond it, or the trial's end.
- **Path** is `doubtful` if the status is, or if any of that period is in a gap of over 40 ms or in over 120 ms without a look. Otherwise it's `clear`.
- **Regressed** is 1 if, after the first pass, the next word looked at is before the region. Otherwise it's 0.
- A region with no first pass has its first word's status, and `-` for first-pass, go-past, path and regressed.

`MEANS` has a line for each pair of condition and region name that the study defines, sorted by both in byte order. It uses only `TABLE`'s `usable` lines. Means are rounded to whole milliseconds, halves up.
- **Fixated** and **skipped** count the lines with that status, and **first-pass** is the mean of the fixated ones.
- **Clear** counts those with a clear path, **go-past** is their mean, and **regressed** counts those of them that regressed.

A study with no definitions is `ERR missing`. Samples are still received while one is read. A table is built in memory, which takes about three times its size, and the connection is closed if there isn't room.

## Use named sessions
Open each session with `named`, and have the tracker put the session's name after its token. Its trials then hold only what was sent under that name. A sample that fills a hole, or is earlier than all those held, finds its place however late it is. Nothing is ignored for matching another session's samples, so a recording can be played again. Only a tenth of a second of samples that clash with those held, starting over 250 ms back, shows a restarted clock. So restart the clock before the tracker starts to use the name, or the old clock's samples stay until the new one's clash with them. **A tracker needs a new session whenever its clock restarts.** The promise about late datagrams covers one clock, and one from the old clock can cost the new one's samples.

Samples may share a time, as when a 2,000 Hz tracker stamps whole milliseconds and is opened as 1,000. The first to arrive counts. A repeat is never taken for a restart, however late it is. Nor is a sample that's up to 250 ms behind those that overtook it, even after one with a wild time. But **samples that share a time, and first arrive later than that, may be taken for a restart,** and then the session loses its samples so far.

In any other session, the server has to guess from the times whose samples they are. A wrong guess can cost you:
- **A good trial.** A late datagram in a hole of over a second can be taken for a restarted clock. The samples so far are dropped, and the trial comes out `lost`.
- **The wrong volunteer's gaze, with no warning.** The last volunteer's samples can get into a trial if they first arrive after the next session opens, if a restart of the clock goes unnoticed, or if they came late just before one. So can a repeat of them, if the server has restarted since, or it's from an earlier session than the last, or it comes just when it's due and fits where the eye was.
- **Real samples.** Those that match the last session's can be taken for repeats, and ignored. That can be a session's first few samples, or all of a replay.

## What's proved
**The analysis,** for any samples and any text:
- No moment is in two looks, and a look has at most one word. Every look lies inside its trial, and a session's trials never overlap.
- A word's first-pass time, total, count of looks and returns are exactly what its looks make them, and its first-pass time never exceeds its total.
- A word is `fixated` or `doubtful` exactly if it was looked at before any later word. It's `skipped` only if a later word was looked at first, and `unreached` only if neither it nor a later word was looked at.
- If a word is called skipped, the eye was tracked, without even a flicker, from the end of the last look at an earlier word until the first look at a later one. If the trial began with the eye beyond it, it was tracked until it moved to another word. Nor could the reader have reached it, at ten words a second, in an earlier gap.
- If a word is `unreached`, the eye was tracked from the last look at any word to the trial's end, apart from flickers.
- A first pass is `doubtful` exactly if a gap of over 40 ms, or over 120 ms without a look, touches it or the jumps beside it, or could hide an earlier reading of the word. If it begins with a look of up to 180 ms on a new line, a gap of any length counts.
- A word is `unknown` only if a gap, or over 120 ms without a look, could have hidden a first look at it. A flicker counts for that only if the word was being passed in it. A trial with no gap, and never over 120 ms without a look, has no `unknown` or `doubtful` word.
- The gaps are exactly the untracked time, and a trial is 100% tracked exactly if it has none. A moment is tracked only if it's within one and a half periods of a sample that has a position. It's untracked only if a sample was missing there, or one that near had no position.
- Given a trial's looks and gaps, it's judged `usable` or `lost` exactly by the thresholds above.

**These proofs take the looks as they were found.** Finding the looks, their lines and their words is only tested, and so is recognizing a sweep that fell short. If a look is missed or put on the wrong line, a word that was read can still be called `skipped`, in a `usable` trial. A flicker can shorten a look to under 50 ms, and so hide it. Telling a blink from another gap, or `unsteady` from `off_text`, is only tested too.

**Regions,** for any samples and any regions:
- A region has a first pass exactly if it was looked at before any later word. Its go-past time and total are exactly what its looks make them, and its first-pass time never exceeds either.
- A region of one word has the status, first-pass time, total and returns that were saved for that word.
- If a region is called skipped, the eye was tracked all the while that it passed any of its words.
- A mean is its total over its count, to the nearest millisecond, halves up.

The proofs about a single word and a skipped region take the trial to have been analyzed by this version. Path and regressed are only tested, against a plain model, and so are a longer region's exact first-pass time, its returns and whether it's `doubtful`. Which trials are in `TABLE`, and what `MEANS` counts, are only tested too.

**Keeping volunteers apart:**
- A trial's saved analysis is made against the trial's own text, and only from samples that have times inside the trial, and bore the token of a tracker on which its session was then open. One tracker's datagrams never change what's held for another.
- A datagram that only repeats samples that are held leaves them as they are. So does one that only repeats samples remembered from the last session or clock, unless it comes just when the next sample is due. A session that isn't named starts out remembering all that the last one held, and a named one starts out remembering nothing.
- New samples that are each later than all before them are all held, while there's room, unless one is identical to a sample that's remembered from the last session or an earlier clock, or as left out.
- A named session's samples all came in datagrams that named it, and no session takes one that names another.
- While there's room, a datagram costs a named session no sample, if its own are in order and each is a repeat, fills a hole, or is earlier or later than all those held. If they're all new, they're all held, unless one is identical to a sample that's remembered, or has the time of the one that arrived just before it.
- While there's room, a datagram costs a named session no sample if none of its own is over 250 ms behind another, or behind any that's held. That's so even if they share times, unless a sample that suggests a restart has arrived since the newest did.
- A datagram that only repeats what a named session holds or remembers changes nothing, unless it comes just when the next sample is due.
- In a session that isn't named, once a tenth of a second's worth of new samples arrive in order, each over a second earlier than the next one held, all that's later than them is dropped.

These leave out three things:
- **Who was in the chair.** The last volunteer's samples may still be arriving when a session opens.
- **Long sessions.** "While there's room" means until a session has sent 600,000 samples, which is ten minutes at 1,000 a second, however many trials have ended. After that the earliest make way, and keeping the rest is only tested.
- **Samples that share a time.** That a named session remembers those that it leaves out is only tested, and so is a late one after a wild time. In any other session, many that come late or again look like a restarted clock, and it can lose all its samples.

That a good datagram reaches its session at all is only tested, and so is waiting for a trial's last samples. Noticing any other restart of the clock, dropping the earlier samples too, fitting in other late datagrams and telling an old repeat from a chance match are only tested too. So are what a session remembers once it has begun, that its samples get the rules for its kind, named or not, and that they're analyzed at its rate. NOTES.md says what can't be noticed at all.

**Saved data,** for every command:
- A study's regions are inside their text.
- A text, a study's definition or an analysis is never changed or removed, and a session never loses or changes an ended trial.
- A trial's end and its analysis are only saved together. Ending the running trial adds it to its session, with the analysis that was just made.

That an analysis fits its trial's time and has its text's number of words is checked at every write. These proofs take the store's word for what it does, so surviving crashes is only tested.

**The protocol** never takes `0 0`, or a coordinate of -32768, for a position. The rest of it is only tested, including reading samples and writing the numbers in replies. So is accuracy, on made-up readings with noise, drift, words of many sizes, second looks, short sweeps, glances away, blinks and lost samples. It **hasn't been compared with real recordings**. The scatter and slant that have been tested are given above. In the tests a look gains the ends of the jumps beside it, which is about 7 ms if words are far apart, and more if they're close. In about one reading in 30,000 at 60 samples a second, noise splits a look or hides a very brief one.

## The code
In src/, `collector` receives samples into `feeds`, which has a `stream` for each tracker and holds its samples in a `track`, and those that it leaves out in `recent`. `talk` serves connections by way of `protocol`, `ending` and `reports`. `state`, `sessions` and `regions` hold what's saved. `analysis` runs `recording`, `looks`, `drift`, `placing`, `doubts`, `measures` and `quality`, in that order, and `drift` uses `estimate`. `studies` gathers `region_measures` from the saved analyses, and sums them up in `means`.
