# Reviews

## 2027-01-09, at 986d587
Three bugs. None gave a wrong bound, `within_limits`, `exceeded` or `safe_until`.

All of this is from the built program, against a gateway on the loopback address. Unless a case says otherwise: the window is 1,440 minutes and ended an hour ago, minutes count from its start, each unit has reported 0-720 and 720-1440, every reading is 5, nothing is overwritten, the safe range is 2 to 8, the limits are 60 minutes in total and 30 in a row, and the allowance is 100.

### Bugs, worst first

**1. Units that oversleep keep a spoiled one from ever being asked.**
- Input: the allowance is 24. Twelve units read 11.5 in 100-150 and stay asleep, so the gateway answers their requests with 409 and a `wakes_at` that passed five minutes ago. A thirteenth, `awake`, reads 11.5 in 800-1000 and always replies. The gateway takes 1 s over each request. Run with `--wait 3m` and the default `--poll`.
- Right: `awake` is `exceeded` for 8 pieces, and the exit code is 1. That's what happens if `wakes_at` is ten hours ahead. By rule 7 of NOTES.md a unit that sleeps doesn't hold up the others, and "if a new unit is asleep or declined, the next gets its place at once".
- Seen: 180 requests, all for sleepers. `awake` is never asked, and ends `unknown`, `stopped_early`, with nothing spent. The exit code is 3. It's the same with 120 sleepers at 0.1 s a request, and with 100 sleepers at 1 s and an allowance of 10,000.
- Also, such a sleeper's reason is `stopped_early`, even when it's alone in the job. README.md says `asleep`.

**2. Ctrl-C or SIGTERM loses the whole report if the worker is busy judging.**
- Input: 10,000 units with five alarms each (above 8, 9, 10, 11 and 12, each for 300 in total and 200 in a row), and an allowance of 0. Each has a month of 360-minute periods, one of them 5 to 11.5, with a piece for the middle third of each. That's about the largest fleet in README.md. Send SIGINT just after the feed's last page is read.
- A small input: ten units with those alarms, and nine days that are each -2 to 13, lack 600 readings and have three ten-minute pieces at 5. Send SIGTERM a second after the start. Left alone, it reports after 20 s.
- Right: a line for each unit. README.md says "At the end, or at Ctrl-C, standard output gets a line for each unit", and "After a signal, it reports and then ends by that signal".
- Seen: after 10 s, `stopped: the grace period after a signal ran out`, and no lines. The large fleet does get its report if it has no alarms, or no pieces.

**3. A spoiled unit is given up as `too_intricate` on five summaries and a half-hour gap.**
- Input: no alarms. The unit reads 11.5 in 330-430, and has no readings in 510-540. It has also sent true summaries of 300-420, 180-540 and 240-960.
- Right: it's asked for detail, and is `exceeded`. Without those three summaries, that takes 12 pieces. README.md says that `too_intricate` "takes many summaries that overlap in part, or hundreds of missing readings", and fewer only with several alarms.
- Seen: no request, `unknown`, `too_intricate`, and exit code 3. Of 1,500 drawn units with a gap of 30 to 180 minutes and three such extra summaries, 71 ended so. With two it was 5, and with one, or with just the worker's own replies, none.

### For the owner to decide
README.md or NOTES.md names each of these. I saw each, and it could hurt a user.
1. **Should a gateway's outage spend the allowance?** It answered every request with 503, for ten spoiled units. All 100 pieces went in 25 tries, though none reached a unit. Once it was mended, a second run left all ten unknown.
2. **Should any contradiction undo a plain `exceeded`?** A unit read 11 to 14.1 for all of 0-720. Its next period had a high of 6.1, and a piece of that said 6.12, as rounding might. It's `unknown`, the exit code is 3, and `exceeded` is never logged.
3. **Should a unit's clock be allowed to run behind?** One that was a minute slow was asked about an open window up to the present, and left out the last piece, which it hadn't finished. That piece had the excursion and stayed in its memory, but was never asked for again, so it ended `no_useful_detail`. Its twin with a right clock was `exceeded`.
4. **Should a later run believe a summary from the future?** One that ended 6 minutes ahead was refused. A minute later, a second run gave `within_limits`, exit code 0, and a `safe_until` that was still to come.
5. **Should one missing reading cost a whole period of `safe_until`?** With none at minute 700 and trouble from 1000, it's minute 0, so the clinic recalls the whole window. This is the first open question in NOTES.md.
6. **Should `safe_until` believe a unit that's too intricate to search?** One whose last summaries contradict each other got `from`. With stray pieces added to its earlier days, it got a day more. This is the second open question.
7. **Should detail be bought outside the window?** With a limit of 0 in total, a unit read 11.5 at minute 1410 of the period 1400-1480, and had overwritten that. It ended `no_useful_detail`, though it still had 1440-1480, which makes it `exceeded`.
8. **Should a damaged last line of the ledger stop the run?** With one byte of it changed, 8 pieces were sent on an allowance of 4.

### What else I tried, and found right
- About 35,000 drawn units, with gaps, overlaps, lost summaries, short memories, periods across the window's edges and up to three alarms. Each bound and `safe_until` was checked against the true minutes. Apart from bug 3, no unit was left unknown whose memory plainly settled it. A second run sent nothing, and gave the same report.
- Messages with half a surrogate pair, a repeated name, a huge number or 100,000 levels of nesting. Ids with quotes, a newline or two spellings of é. A gateway under a path. A window from 1970 to 9999. A month of rolling or cumulative summaries.
- A ledger that's torn, damaged earlier on, a link out of its folder, or can't grow. A second worker through a link to the folder. A restart with the feed gone. A job from a pipe, a full disk for the report or the log, `nohup`, and Ctrl-C before the first page.

## 2027-01-09, a second look, at ef392fc
Three more bugs, all about the allowance. None gave a wrong bound, `within_limits`, `exceeded` or `safe_until`. I looked where the review above didn't, and didn't try its bugs again.

The cases have the same defaults as above, and `spoiled` is a unit that reads 11.5 in 800-1000. Alone, it's `exceeded` for 8 pieces. Open windows were run through the real `main` on the simulated clock of src/site.tests, and all else is from the built program.

### Bugs, worst first

**1. Other units spend the 16 pieces that are kept for a unit under way, so a spoiled one ends unknown.**
- Input: the allowance is 40. `doors` reads 9 for two minutes at 50, 230 and so on, every three hours, and replies at once. `spoiled` takes 3 s over each reply. Run with `--poll 50ms`. It's the same on the simulated clock with the default options and replies that take 5 minutes.
- Right: `spoiled` is `exceeded`, and the exit code is 1. Both are started at once, and NOTES.md says "16 pieces are kept for each unit that's under way". Its reply is never overdue, so it never loses that share.
- Seen: `doors` takes 36 pieces, and `spoiled` gets 4. Both are `unknown`, `allowance_spent`, and the exit code is 3.
- Units that have lost their own shares do it too. With an allowance of 100 and `--patience 1s`, six units read 11.5 in 100-150 and never reply. `spoiled` answers its first request, and then sleeps until 13 s into a `--wait` of 20 s. The six take 96 pieces, 48 of them while it sleeps, and it ends `allowance_spent` with 4.

**2. Ctrl-C or SIGTERM charges for requests that were never sent.**
- Input: 500 units like `spoiled`, and an allowance of 100,000. Send SIGTERM once the gateway has had 100 requests.
- Right: `pieces_spent` adds up to what the gateway was asked for. NOTES.md says "A request costs nothing if it wasn't sent".
- Seen: in each of 20 runs, it added up to between 4 and 20 pieces more.
- A sure input: six such units, and a shared `flock` on ledger.jsonl from the first poll, as a backup might take. Send SIGINT a second later, and unlock it a second after that. The gateway gets no request at all, but 24 pieces are charged, and all six are `no_reply`. A second run with `--wait 20s` still has them as spent, and asks nothing, since it's waiting for those replies.

**3. A 4xx is paid for if its body is cut short.**
- Input: the gateway answers each request for `spoiled` with 409 or 429, and closes the connection before its `content-length` is reached. Run with `--wait 2s --patience 500ms`.
- Right: nothing is spent. NOTES.md says that a request costs nothing if it "got a 4xx".
- Seen: the log has `a request wasn't confirmed: "responded with 409, but …"`. Three tries cost 12 pieces, and the reason is `no_reply`.

### For the owner to decide
NOTES.md gives each of these as a rule. I saw each, and it could hurt a user.
1. **Should healthy units be asked for what their next routine summary will bring for nothing?** In an open window of three days, ten units with 1,200 minutes of memory read 5 throughout, and spent all 100 pieces on periods that hadn't ended. One that spoiled on the third day got none, and ended `allowance_spent`. After a window had closed, 25 healthy units whose last summaries were still to come did the same to `spoiled`, which was asleep for the first few seconds.
2. **Should detail wait for the older half of the memory of a unit that's seldom awake?** One with 1,800 minutes of memory woke for an hour at the end of each day, and read 11 in 2200-2400. In a window of three days, it wasn't asked while it was awake at 2880, and had overwritten the excursion by the next time. It ended `no_useful_detail`, with 996 of 1,000 pieces left. In a window of two days it's `exceeded`.
3. **Should a unit that the gateway doesn't know keep another held back for good?** `spoiled` lost its first four requests, and then recovered and sent a routine summary. The job also listed a unit that never reported and always got 404. `spoiled` was never asked again, and ended `no_reply` with 9,984 of 10,000 pieces left. Without the other unit it's `exceeded`.
4. **Should one empty reply be final?** `spoiled` answered once with no pieces, though it still had them. It ended `no_useful_detail`. A run with a new folder read that reply from the feed, and asked nothing either.
5. **Should one stranger's message be able to stop the whole fleet?** With `"low":NaN` in it, a control character in a string, or a byte that isn't UTF-8 inside an escape, the run exited with 2 and no report. The feed keeps that message, and every run reads it from the start.

### What else I tried, and found right
- 300 drawn units in open windows of three days, with 3 hours to 6 days of memory and replies that take up to 4 minutes. Half of the runs were stopped and resumed four times. With an ample allowance, every unit got its true verdict.
- 18,000 drawn units with up to five alarms, whose replies were rounded to a grid, shifted, undivided, partly left out, split into several messages or untrue. Nothing panicked, and no request was repeated. No honest unit was distrusted, or had a wrong bound on its total or too late a `safe_until`.
- A gateway that keeps connections alive and drops idle ones, or hangs up after relaying a request. A 409 with no length, or after a 100. Nothing was sent twice for one charge.
- Times with offsets, fractions or no zone. Numbers with exponents, extra zeros, a third decimal or 64-bit overflow. Messages that aren't objects. A job with no units, and extreme `--wait`, `--patience` and `--poll`.
- 100,000 units (3 s), a year of daily door openings that took 1,442 requests (10 s), and a month's summaries repeated 700 times (under 1 s).
