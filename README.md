# Which Word Was Being Read

This is a server for labs that study reading with an eye tracker. The tracker streams gaze positions to it over UDP, and the experiment tells it over TCP where the words are and when each trial begins and ends. The server finds the steady looks (fixations) among the jumps and blinks, and puts each on its line and word even though the tracker drifts up or down.

Researchers can then read each word's first-pass time, whether it was skipped and how often the reader came back to it. They can also list the trials that were too poorly tracked to use, and compare regions of several words between a study's conditions.

It has been tested on made-up readings, and **hasn't been compared with real recordings**.

## Running a trial
Build the server and start it:

    stet build
    TOKENS=lab:change-this-lab-token TRACKERS=booth:change-this-booth-token \
      tmp/main --listen 127.0.0.1:7000 --udp 127.0.0.1:7001

`TOKENS` is for the experiment and the researchers, and `TRACKERS` names the trackers. Each is a list of `name:token`, with commas between. Results are saved in the folder `--data`, which is ./data by default. `--radius` is how far gaze may move within a steady look, and is 15 pixels by default.

Then run this Python in another terminal. It plays both the experiment and the tracker, while a volunteer called Ann reads five words.

```python
import socket

lab = socket.create_connection(("127.0.0.1", 7000))
lab.sendall(b"""LOGIN change-this-lab-token
TEXT horse 5
100 100 190 130 The
200 100 290 130 horse
300 100 390 130 raced
100 160 190 190 and
200 160 290 190 fell.
OPEN ann booth 100 named
BEGIN ann horse 0
""")
replies = lab.makefile()
for _ in range(4): replies.readline()

# Five looks of 200 ms each, which drift down by two thirds of a line.
looks = ["150 120", "350 135", "150 205", "250 215", "350 155"]
samples = "".join(f"{t} {looks[t // 200]}\n" for t in range(0, 1000, 10))
tracker = socket.socket(type=socket.SOCK_DGRAM)
tracker.sendto(f"change-this-booth-token ann\n{samples}".encode(), ("127.0.0.1", 7001))

lab.sendall(b"END ann 1000\nWORDS ann 1\n")
for _ in range(7): print(replies.readline(), end="")
```

    OK 1 usable 100
    OK 5 usable 100
    1 fixated 200 200 1 0 The
    2 skipped - 0 0 0 horse
    3 fixated 200 400 2 1 raced
    4 fixated 200 200 1 0 and
    5 fixated 200 200 1 0 fell.

The trial was usable, and 100% tracked. Each word's line gives its number, status, first-pass time, total time, looks and returns. So Ann skipped "horse", and came back once to "raced".

## Comparing regions
A study divides each of its texts into regions, and gives the text an item and a condition. This carries on from the Python above:

```python
lab.sendall(b"""REGIONS garden horse item1 hard 3
1 2 subject
3 4 verb
5 5 end
TABLE garden
MEANS garden
""")
for _ in range(9): print(replies.readline(), end="")
```

    OK 3
    OK 3
    ann 1 item1 hard usable subject fixated 200 200 clear 0 200 0
    ann 1 item1 hard usable verb fixated 400 400 clear 0 600 1
    ann 1 item1 hard usable end fixated 200 400 clear 1 200 0
    OK 3
    hard end 1 0 200 1 400 1
    hard subject 1 0 200 1 200 0
    hard verb 1 0 400 1 400 0

Ann went back from "fell." to "raced". So `end` regressed, and that look counts toward its go-past time, and toward the total of `verb` as a return.

## Setting up a lab
These five habits avoid the worst of the [limits](#limits):
1. Open every session as `named`, and have the tracker put the session's name after its token.
2. If the tracker's clock has to restart, do that first, and then open a new session.
3. Put the fixation cross on the text's first word, and keep prompts over two lines from the text.
4. Set `--radius` to about one letter's width, and to at least four times the tracker's noise.
5. Make the tokens random, with no spaces, and keep the server on the lab's own network.

## What the results mean
A word's **first-pass time** is its gaze duration: the time of the looks on it from first entering it until first leaving it. It has one only if no later word was looked at before. **Returns** are the visits to it other than its first pass, so they include coming back to a skipped word.

A word's **status** says what happened when the reader first came to it:
- `fixated`: it was looked at before any later word.
- `doubtful`: the same, but tracking was lost around then, so its first-pass time may be wrong.
- `skipped`: the eye was seen to jump over it.
- `unknown`: tracking was lost when it was passed, or may have been.
- `unreached`: the trial ended first.

A trial's **verdict** is the first of these that applies:
- `lost`: over a quarter of its time wasn't tracked, or the text has two or more lines and over 500 ms of the trial's first second wasn't. Blinks count as untracked.
- `unsteady`: under half of its time was steady looks.
- `off_text`: over a quarter of its looks were off the text.
- `usable`: none of those.

A **gap** is a time when samples were missing or had no eye. A **flicker** is a gap of 10 ms or less that doesn't touch the trial's start or end, and each gap is judged alone. Nobody reads a word that quickly, so a flicker makes a word `unknown` only if the eye was passing that word then. It still counts like any gap in `GAPS`, the tracked percentage, the verdict and whether a word is `doubtful`.

NOTES.md has the other thresholds. Trials that an earlier version saved keep their answers.

## Limits
### Wrong answers in a trial that's called `usable`
| Limit | What a lab can do |
|-|-|
| A small move right onto the next word, while the volunteer waits for the text, counts as reading. The words before it are then `skipped`. | Put the fixation cross on the first word, and not in the middle of the text. |
| The word where the eye happened to be is discounted only if the trial's very first look is on a word, and starts within 80 ms. After even a brief look off the text, it counts as reading, and the words before it are `skipped`. | Begin the trial as the text appears, with the eye steady on the cross. |
| Noise of around half the radius can break up a look, and so shorten a first pass that's still `fixated`. | Measure the noise, as a standard deviation, and set `--radius` to at least four times that. |
| A space belongs to the next word only as far as that word is tall. A look further back goes to the word before, or to none, so the next word may be `skipped`. | In justified or widely spaced text, stretch each box over the space before it. |
| A look's line is a guess. With more scatter or drift than [has been tested](#what-is-only-tested), looks can go to the wrong lines. | Space the lines widely, and recalibrate often. |
| A long stay at something within about a line of the text can put looks on the wrong lines too. | Keep prompts and questions over two lines away. |
| If the start of a trial is lost, and the drift is over half a line when the reader is first seen, every look may go to the wrong line. | Correct the tracker's drift before each trial, and check `GAPS` for a loss at the start. |
| If a sweep to the next line stops twice, or stops on the line that it came from, the new line's first words are `skipped`. Noise that splits one stop in two does the same. | Keep the words that matter away from the start of a line. |
| A reader who leaps ahead unseen at over ten words a second, and comes back, can't be told from one who didn't. One blink can hide that, and the word may be called `skipped`. | Check `GAPS` in the trials where a skip matters. |
| A look that a flicker shortens to under 50 ms may be missed, and its word called `skipped`. | Check `GAPS` for those too. |

### Lost or mixed samples
| Limit | What a lab can do |
|-|-|
| A session that isn't named can hold **the wrong volunteer's gaze, with no warning.** The last one's samples get in if they first arrive after the next session opens, if a restart of the clock goes unnoticed, or if they came late just before one. So can a repeat of them, if the server has restarted since, it's from an earlier session than the last, or it comes just when it's due and fits where the eye was. | Use named sessions. |
| A session that isn't named can take late or repeated datagrams for a restarted clock, and lose its samples so far. That happens in a hole of over a second, or when many samples share their times. | Use named sessions. |
| A session that isn't named may ignore samples that match the last session's. That can be its first few, or all of a recording that's played again. | Use named sessions. |
| A session's name doesn't say which clock a sample is on. After a restart, the old clock's samples stay until the new one's clash with them, and a late one from the old clock can cost the new one's. | Restart the clock before the tracker starts to use the name, and open a new session whenever it restarts. |
| Even in a named session, samples that share a time and first arrive over 250 ms late may be taken for a restart. It then loses its samples so far. | Use a wired network, or give each sample its own time. |
| A sample that's over half a period late leaves a gap, and of those that share a time only the first to arrive counts. | Give `OPEN` the true rate. Open a 2,000 Hz tracker that stamps whole milliseconds as 1,000. |
| Only each tracker's latest 600,000 samples are held, and only in memory. A longer trial loses its start, and a restart of the server loses the running trial's samples so far. Either counts as lost tracking. | Keep a trial under ten minutes at 1,000 samples a second, and restart the server between trials. |
| The server can't see who is in the chair. A trial that was abandoned also blocks its tracker from having another trial or session. | End the trial before the next volunteer sits down. |

### Texts, data and access
| Limit | What a lab can do |
|-|-|
| Text has to run left to right, and a line is as tall as its first word's box. | Give a line's boxes much the same height, and check the count of lines in the reply to `TEXT`. |
| Raw samples aren't saved, so a trial can't be analyzed again. Its looks, gaps and measures are, but not the radius that they were found with. | Keep the tracker's own files, and note the radius. |
| Nothing can be changed or deleted, even if a volunteer withdraws or an `END` has the wrong time. | Name sessions by codes, and try an experiment on a separate `--data` folder. |
| A trial that begins at the latest time allowed, 4000000000000, can't be ended. It blocks its tracker for good. | Never send that time. If it has been sent, give the tracker a new name in `TRACKERS`. |
| Nothing is encrypted, and anyone with a token in `TOKENS` may read and write everything. | Use the lab's own network, and share those tokens with care. |
| A token in `TOKENS` can't log in if it has spaces, though a tracker's may have them. | Leave spaces out. |
| There's room for 2,000 words in a text, 2,000 trials in a session, 10,000 sessions, 100,000 texts and 100,000 `REGIONS` definitions. | Split a long text or session, and start a new `--data` folder when one is full. |
| A study's table is built in memory, which takes about three times its size. The connection is closed if there isn't room. | Give the server more memory, or split the study. |

## What is proved
The compiler proves these for every input. They're about the looks as they were found and placed, which is only tested. So a look that's missed, or put on the wrong line, can still make a word `skipped` that was read.

**Words and trials**
- Each look belongs to at most one word, and never spans two trials.
- A word that was passed while tracking was lost is never called skipped, however brief the loss.
- A word's times, looks and returns are exactly what its looks add up to, and its first-pass time never exceeds its total.
- A word is `fixated` or `doubtful` exactly if it was looked at before any later word. It's `skipped` only if a later word was looked at first, and `unreached` only if the reader was never seen to get that far.
- A word is `doubtful` or `unknown` only if a gap, or a long time without a look, could have hidden something. A first pass that such a time could have spoiled is always `doubtful`. NOTES.md says how long and how near it has to be.
- The gaps are exactly the time that wasn't tracked, and whether a trial is `usable` or `lost` follows the thresholds above.

**Regions**
- A region's go-past time and total are exactly what its looks add up to, and its first-pass time never exceeds either. It has a first pass exactly if it was looked at before any later word.
- In a trial that this version analyzed, a region of one word has that word's measures, and a region that was passed while tracking was lost is never called skipped.
- A mean is rounded correctly.

**Samples**
- A trial is analyzed against its own text, and only from samples inside its time that came from its session's tracker. A named session's samples all bore its name, and no session takes those that name another.
- One tracker can't disturb another's samples, and `0 0` or a coordinate of -32768 is never taken for a position.
- A datagram that only repeats samples that are held leaves them as they are. So does one that only repeats samples that the session remembers, unless it comes just when the next sample is due. A named session starts out remembering nothing, and any other remembers what the last one held.
- Until a session holds 600,000 samples, however many trials have ended, those that are each later than all before them are kept, unless one is identical to a sample that it remembers.
- Until then, a late datagram costs a named session no other sample, if it's in order and fills holes. If its samples are all new, they find their places, apart from one that has the time of the sample that arrived just before it. Nor does a datagram that's up to 250 ms late cost anything, unless a restart is already suspected.
- A session that isn't named notices a clock that has gone far back. Once a tenth of a second of new samples arrive in order, each over a second before the next one held, all that's later is dropped.

**Saved data**
- No command changes or removes a text, a study's definition or an ended trial.
- A trial's end and its analysis are only saved together, and a study's regions are always inside their text.

That an analysis fits its trial's time and its text is checked at every write.

## What is only tested
- **Finding the looks, their lines and their words.** That includes sweeps that fall short, and that a flicker gives the same looks whether its samples were missing or had no eye.
- **Telling** a blink from another gap, and `unsteady` from `off_text`.
- **The rest of a study.** That's a region's path and whether it regressed, a longer region's exact first-pass time, returns and doubt, which trials are in `TABLE`, and what `MEANS` counts.
- **The rest of taking samples.** That's whether a good datagram reaches its session, with the right rate and the rules for its kind, and waiting for a trial's last ones. It's also what a session remembers once it has begun, any other late datagram or restart, and what's kept after 600,000 samples.
- **Surviving crashes** and a full disk, since the proofs take the store's word for what it does.
- **The rest of the protocol,** including reading samples and writing the numbers in replies.

Accuracy is tested on made-up readings with noise, drift, words of many sizes, second looks, short sweeps, glances away, blinks and lost samples. There, a look gains the ends of the jumps beside it, which is about 7 ms if words are far apart, and more if they're close. In about one reading in 30,000 at 60 samples a second, noise splits a look or hides a very brief one. On lines 60 pixels apart, the tests cover this much:
- **Scatter:** looks land high or low with a standard deviation of 10 pixels, and by at most 29. At most 10 trials in 500 then have five or more looks on the wrong line, even with rereading and a slant of up to 36 pixels.
- **Slant:** the drift changes by up to 45 pixels either way across the text, and the reader goes back from any word to any other.
- **Other drift,** without scatter: it starts up to two lines off, grows by 45 pixels a line, or slips by 25 pixels on every line.

## The protocol
Times are milliseconds **on the tracker's clock**, in markers too. Positions are pixels from the screen's top left. Both may have decimals. Names have up to 64 letters, digits, `-`, `_` and `.`. Trials, lines and words are numbered from 1.

### Samples, over UDP
A datagram's first line is the tracker's token, which may be followed by a space and a session's name. If it is, the datagram is dropped unless that's the session open on that tracker. Each other line is `time x y`, or `time . .` if the eye wasn't seen. A position that rounds to `0 0`, or has a coordinate that rounds to -32768, means the same as `. .`. Datagrams may be lost, repeated or reordered. There's no reply. If the tracker's clock is seen to go back, its samples so far are dropped.

### Requests, over TCP
A request is a line, and the reply is `OK …` or `ERR word explanation`. Every write is safe to send again straight away, and is on disk before its `OK`. The connection is closed after `ERR login`, `ERR unknown` or `ERR down`, and after an hour of silence.

| Request | What it does | Reply |
|-|-|-|
| `LOGIN token` | Has to come first. | `OK` |
| `TEXT name n` | Defines a text. Then send `n` lines of `left top right bottom word`, in reading order. | `OK lines` |
| `REGIONS study text item condition n` | Puts a text in a study, before or after its trials. Then send `n` lines of `first last region`: two word numbers, inclusive, and a name. | `OK n` |
| `OPEN session tracker rate` | Starts a volunteer's session, and closes the tracker's last one. `rate` is its samples a second, from 30 to 10,000. | `OK` |
| `OPEN session tracker rate named` | The same, but the session takes only datagrams that name it. Sending an `OPEN` again with `named` added or removed is `ERR exists`. | `OK` |
| `STATUS session` | Shows whether samples are arriving. It counts those that are held, so not repeats. The time is the last to arrive, leaving out a named session's repeated datagrams. | `OK samples latest-time` |
| `BEGIN session text time` | Marks the start of a trial. | `OK trial` |
| `END session time` | Marks its end, waits up to 2 s for its last samples, and analyzes it. | `OK trial verdict tracked%` |

These reply with `OK n`, and then `n` lines. A `-` stands for none.

| Request | Each line |
|-|-|
| `SESSIONS` | `session tracker rate ended-trials idle`, or `running` for the last |
| `TRIALS session` | `trial text start end verdict tracked%` |
| `UNUSABLE` | `session trial verdict tracked%` |
| `WORDS session trial` | `number status first-pass total looks returns word`. The first line is `OK n verdict tracked%`. |
| `LOOKS session trial` | `start end x y line word`, with `x` and `y` as the tracker gave them |
| `GAPS session trial` | `start end blink`, or `lost` for the last |
| `TABLE study` | `session trial item condition verdict region status first-pass go-past path regressed total returns` |
| `MEANS study` | `condition region fixated skipped first-pass clear go-past regressed` |

### Studies
A text's regions must be in reading order, inside the text, not overlapping and differently named. They may span lines and leave words out. A study has one definition for each text, which can be sent again but not changed. Texts may share an item or a condition, and another study may divide the same text differently. A study with no definitions is `ERR missing`. Samples are still received while one is read.

`TABLE` has a line for each region of every ended trial on the study's texts, usable or not, by session, trial and reading order.
- **Status, first-pass, total and returns** are as for a word, as if the region were one word. But a single look with no word, between looks in the region on different lines, doesn't end a visit and adds no time. It's usually a sweep that fell short.
- **Go-past** is the time of all looks that have a word, from entering the region until the first look beyond it, or the trial's end.
- **Path** is `doubtful` if the status is, or if any of that period is in a gap of over 40 ms or in over 120 ms without a look. Otherwise it's `clear`.
- **Regressed** is 1 if, after the first pass, the next word looked at is before the region. Otherwise it's 0.
- A region with no first pass has its first word's status, and `-` for first-pass, go-past, path and regressed.

`MEANS` has a line for each pair of condition and region name that the study defines, sorted by both in byte order. It uses only `TABLE`'s `usable` lines. Means are rounded to whole milliseconds, halves up.
- **Fixated** and **skipped** count the lines with that status, and **first-pass** is the mean of the fixated ones.
- **Clear** counts those with a clear path, **go-past** is their mean, and **regressed** counts those of them that regressed.

## The code
The code is in src/, and NOTES.md has the rules that it keeps.

| Job | Modules |
|-|-|
| Taking samples | `collector` receives them into `feeds`, which has a `stream` for each tracker. That's a `named_stream` or an `unnamed_stream`, and either keeps its samples in a `timeline`, which is made of `track`s. A named one also remembers what it left out, in `recent`. |
| Serving requests | `talk` handles a connection, by way of `protocol`, `ending` and `reports`. |
| Saving | `state` holds the `layout`s of texts, the `sessions`, the analyses and the `regions`. |
| Analyzing a trial | `analysis` runs `recording`, `looks`, `drift`, `placing`, `doubts`, `measures` and `quality`, in that order. |
| Following drift | `drift` runs `onset`, `line_search` and `glances`, which share `geometry` and `estimate`. |
| Measuring a study | `studies` gathers `region_measures` from the saved analyses, and sums them up in `means`. |

A module's tests are in it or beside it. Those in src/scenes/ run the whole server on a simulated machine, with the helpers in src/main.tests, and test/run.py runs the built one at its largest sizes. To check a change, run `stet prove --thorough` and then `stet test --thorough --scripts`.
