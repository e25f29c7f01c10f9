# Notes

## Rules that must always hold
These take for granted that a unit's summaries are true, and that nothing else damages the state folder.

1. A unit's true minutes out of range, in total and in a row, lie between the bounds in the report. So do its true minutes beyond each alarm's threshold. No minute is counted twice, however replies overlap, repeat or arrive out of order.
2. A minute with no reading never counts as safe.
3. The report says `within_limits` or `exceeded` only if it's true, of an alarm or of a unit. A unit is never passed if it broke any limit, and never condemned if it broke none.
4. Every minute from the window's start up to `safe_until` had a reading, and it was in the safe range. For an alarm's `safe_until`, it wasn't beyond the threshold. The same summaries give the same time, in whatever order they arrive and however often they repeat, unless they contradict each other and are too intricate to search.
5. A unit is judged on every summary that it sent that can tell about the window, and on no other unit's. A malformed message never counts as a reading. As long as its page can be read, it never keeps the others from being heard.
6. The report has a line for every unit in the job, and exit code 0 means that none of them is exceeded or unknown. These rules also hold for a report that a signal cuts short, where messages that haven't been judged count as not yet heard.
7. No detail is requested for a verdict that is already certain, whatever the summaries are, and however many alarms the unit has.
8. The worker never spends more than the allowance, even if it's restarted.
9. No unit goes beyond its own share of the allowance by spending what's kept for another. One that sleeps or never answers holds up the others by no more than its share, and one that never answers takes no more than its share while another unit could use the allowance. Units that oversleep, however many, never keep an awake one from being asked. The exception is a unit that's held back for not answering, which waits for one that oversleeps, as it does for any that's asleep or declined. Units that the gateway declines can also hold up others, as README.md says under Limits.

## Other rules that a user would notice

### Limits and verdicts
- Limits apply over the job's one window. An excursion that crosses its edge counts only for the part inside. A summary that's wholly outside the window is used only if it overlaps one that's partly inside, directly or through others.
- A reading at either end of the safe range is safe, and one at an alarm's threshold doesn't count for it. A cold minute ends a warm run for an alarm. Exposure that equals a limit is within it.
- An alarm's bounds are as tight as the safe range would get from the same summaries.
- A limit or a threshold that isn't wanted has to be left out, and `null` is refused. Alarms' names are compared exactly, so `heat` and `Heat` are two.
- A unit has `exceeded` its limits even if the histories that its summaries allow don't all break the same one. So, rarely, no `least` in its line is over its own limit, and no alarm is `exceeded`.
- The log names the alarms that are exceeded by the time that the unit is. One that's exceeded later is only in the report.
- A unit that contradicts itself has the whole window in doubt, for the safe range and for every alarm. In a window too short for any limit to be exceeded it's still within limits, though its `safe_until` is `from`.
- Each summary vouches for `safe_until` by itself. One with missing readings vouches for nothing, even if others show where the gap was, or that it was outside the window.

### Units that are too intricate
- Periods that are undivided or fully divided, with no missing readings, never make a unit `too_intricate`.
- Such a unit is judged afresh whenever it's heard from. For sharing the allowance and for ending the run it has no useful detail left, so only its routine summaries and the replies that it owes are waited for.
- A verdict that's been established is given even if the search gives up. If later summaries make a unit too intricate, the run keeps the verdict or the contradiction that it had found, with the bounds from then, though `safe_until` still comes from all of its summaries. None of that is saved, so a later run that reads everything at once may say `too_intricate`. An alarm's verdict is kept only along with its unit's, so one that's too intricate to reach again can go back to unknown.

### What is asked for, and when
- A unit is asked one thing at a time, and up to 8 requests are sent at once. The unit whose chosen span will be overwritten first is asked first. Minutes that will be gone within 2 minutes aren't asked for.
- Detail is bought only where it could help to settle the unit's verdict, so never for leaving the safe range when no limit is at stake. Once one limit can never be shown to be kept, it's bought only where it could show that a limit was exceeded.
- Until 15 minutes after the window ends, routine summaries may settle the verdict for nothing. So a span is asked for only once it has reached the older half of its unit's memory, or if some summary covers it and its first minute will be overwritten within 1,440 minutes. Apart from that wait, a span with no summary is asked for like any other doubtful one.
- What a reply leaves out, or doesn't divide, isn't asked for again, except the rest of a piece whose start was overwritten.
- While a unit's verdict is unknown, the run waits for the routine summary that has the window's last minute, and for every reply that it has paid for. That's so until `--wait` is up, even if the allowance is spent.

### Sharing the allowance
- A unit has one share however many alarms it has, and one reply serves them all. A job that's run again with other alarms and the same folder uses the detail already bought, and what was spent stays spent.
- What's kept for a unit under way is 16 pieces, less what it has spent. It may always ask within that, if the allowance can pay. Any other request is sent only if it leaves what's kept for the other units, and one that has to wait is sent once enough is free again.
- A new unit is started only if what's left of the allowance has 16 pieces for it and for each unit under way, or none is under way. It's under way from its first request, so more urgent retries at the same poll can leave it less than a whole share. If it turns out to be asleep or declined, the next gets its place at once.
- A unit loses its share when a reply is overdue, if it oversleeps or will sleep past the end of the run, or if its next request can't be paid for.
- A request is refunded if it's dropped because the verdict was settled meanwhile, if it's known not to have reached the gateway, or if it gets a whole 4xx response. After any other failure it stays paid for, and so does one that the end of the run cuts off, whether or not it was sent.

### Units that don't answer
- The wait for a reply doubles with each one that doesn't come, until the unit is heard from. Each new try is paid for, and a late reply is always used.
- Once 16 pieces have gone on requests that a unit hasn't answered, or its next request would take that over 16, it's held back. It's asked again only when every other unit in doubt has no useful detail left, or is in the same position. Any other unit that's asleep, is declined, has routine summaries to send, or still has time to answer the last request of its share comes first.
- A reply, however late, starts that count again. A routine summary or a restart doesn't, and nor does a reply that answers no request, such as a repeat. Where an older ledger doesn't say which replies came before a request, a reply clears just the requests up to the one that it answers.
- A sleeping unit is asked again when it wakes, and a declined one after `--patience`, or in either case as soon as it's heard from.
- A unit oversleeps once it's found asleep after a `wakes_at` that it was given, even if it's then given a later one. That lasts until it's heard from, or a request for it gets any other answer. It goes behind every other unit that can be asked, and such units are tried in turn, at most once a poll. If the run ends that way, its reason is `asleep`, unless it's held back or the allowance is spent.

### The feed, signals and the ledger
- A message is ignored whole if any of it is malformed or is refused for being in the future. A byte that isn't UTF-8 is never repaired. Sound messages from units that aren't in the job are ignored without being logged.
- A page can't be read if it's over 16 MB, or isn't JSON for any other reason than such bytes in its messages' strings. If the feed can't be read at the start, the run fails. Later it keeps trying, and requests nothing meanwhile.
- After a signal, what has been read is judged for 2 more seconds. An unknown unit with messages that weren't judged is `stopped_early`, unless it had contradicted itself. So is every such unit if the signal came before the feed's first page or between its pages.
- Damage to the ledger anywhere but in its last line stops the run.
