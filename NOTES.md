# Notes

## Open questions about the spec
- Should a unit that oversleeps keep another held back for not answering? Today it does, like any sleeper, since by rule 7 a unit that never answers takes no more than its share while another could use the allowance. So one that lost four requests and then recovered isn't asked again while an oversleeper is in doubt, which is an exception to rule 14.

## Rules that must always hold
1. The true minutes out of range, in total and in a row, lie between the bounds that I'm given. So do the true minutes beyond each alarm's threshold.
2. A minute with no reading never counts as safe.
3. No minute is counted twice, however replies overlap, repeat or arrive out of order.
4. I'm told "within limits" or "exceeded" only if it's true, of an alarm or of a unit. A unit is never passed if it broke any limit, and never condemned if it broke none.
5. No detail is requested for a verdict that is already certain, whatever the summaries are, and however many alarms the unit has.
6. The worker never spends more than the allowance, even if it's restarted.
7. A unit that sleeps or never answers doesn't hold up the others, beyond the share of the allowance that's kept for it. One that never answers takes no more than that share while another unit could use the allowance.
8. A unit is judged on every summary that it sent that can tell about the window, and on no other unit's. After a signal, messages that haven't been judged count as not yet heard.
9. Exit code 0 means that every unit in the job has a line in the report, and is within limits.
10. A malformed message never counts as a reading, and never keeps the others on a readable page from being heard.
11. Every minute from the window's start up to `safe_until` had a reading, and it was in the safe range. For an alarm's `safe_until`, it wasn't beyond the threshold.
12. The same summaries give the same `safe_until`, in whatever order they arrive and however often they repeat. The one exception is a contradiction among summaries that are too intricate to search, as below.
13. No unit goes beyond its own share by spending what's kept for another.
14. Units that oversleep, however many, never keep an awake one from being asked.
15. A report that a signal cuts short has a line for every unit, and its bounds, verdicts and `safe_until` are true.

## Other rules that a user would notice
- Units are reached through one HTTP gateway, which keeps their messages and has no sign-in.
- Units read once a minute. A summary that doesn't say how many of its readings are missing is malformed.
- There's one allowance for the whole fleet, counted in pieces.
- Limits apply over the job's one window. An excursion that crosses its edge counts only for the part inside.
- A reading at either end of the safe range is safe, and exposure that equals a limit is within it.
- A minute counts for an alarm if it's strictly beyond the threshold, so a cold minute ends a warm run. A minute with no reading may have been at any temperature.
- Each alarm has its own bounds and verdict, as tight as the safe range would get from the same summaries.
- A limit or a threshold that isn't wanted has to be left out, and `null` is refused. Alarms' names are compared exactly, so `heat` and `Heat` are two.
- A unit that contradicts itself becomes unknown, with the whole window in doubt for the safe range and for every alarm, even if it had been found to exceed its limits. The earlier verdict stays in the log. In a window too short for any limit to be exceeded, it's still within limits.
- Each summary vouches for `safe_until` by itself. One with missing readings vouches for nothing, even if others show where the gap was, or that it was outside the window.
- A unit that's too intricate to search keeps the `safe_until` that its summaries vouch for, unless the run has found a contradiction. So a run that found one before they became intricate gives `from`, and one that reads them all at once may not.
- `safe_until` comes from all the summaries that were heard by the end of the run, even if the verdict and the bounds were kept from earlier. A unit that contradicts itself gets `from` even if it's within limits.
- A request is for 4 pieces, or one for each minute of a shorter span. A unit is asked one thing at a time, and up to 8 requests are sent at once.
- Detail stops as soon as the unit's verdict is certain, so the reported bounds may still be far apart, and an alarm may still be unknown.
- Detail is bought only where it could help to settle the unit's verdict, so never for leaving the safe range when no limit is at stake. Once one limit can never be shown to be kept, it's bought only where it could show that a limit was exceeded.
- One reply serves every alarm, and a unit has one share of the allowance however many it has. A job that's run again with other alarms and the same folder uses the detail already bought, and what was spent stays spent.
- Periods that are undivided or fully divided, with no missing readings, never make a unit `too_intricate`.
- A unit that's `too_intricate` is judged afresh whenever it's heard from. For sharing the allowance and for ending the run it has no useful detail left, so only its routine summaries and the replies that it owes are waited for.
- A verdict that's been established is given even if the search gives up. If later summaries make a unit too intricate, the run keeps the verdict or the contradiction that it had found, with the bounds from then. Those aren't saved, so a later run that reads everything at once may say `too_intricate`. An alarm's verdict is kept only along with its unit's, so one that's too intricate to reach again can go back to unknown.
- A unit is `within_limits` if every history that its summaries allow keeps all of its limits, the customer's own and every alarm's. It has `exceeded` them if every such history breaks at least one, even if not the same one. So, rarely, no `least` in its line is over its own limit, and no alarm is `exceeded`.
- When a unit is logged as `exceeded`, the log names the alarms that are exceeded by then. One that's exceeded later is only in the report.
- A summary that's wholly outside the window is used only if it overlaps one that's partly inside, directly or through others.
- The unit whose chosen span will be overwritten first is asked first. Minutes that will be gone within 2 minutes aren't asked for.
- Until 15 minutes after the window ends, detail is only fetched for a span that has reached the older half of its unit's memory, since routine summaries may settle the verdict for nothing. A span that some summary covers is also fetched once its first minute will be overwritten within 1,440 minutes.
- The run goes on for an unknown unit until the routine summary that has the window's last minute comes, or `--wait` is up, even if the allowance is spent.
- Apart from that wait, a span with no summary is asked for like any other doubtful one.
- What's kept for a unit under way is 16 pieces, less what it has spent. It may always ask within that, if the allowance can pay. Any other request is sent only if it leaves what's kept for the other units, and one that has to wait is sent once enough is free again.
- A new unit is started only if what's left of the allowance has 16 pieces for it and for each unit under way, or none is under way. It's under way from its first request, so more urgent retries at the same poll can leave it less than a whole share. A unit loses its share when a reply is overdue, if it oversleeps or will sleep past the end of the run, or if its next request can't be paid for. If a new unit is asleep or declined, the next gets its place at once.
- Once 16 pieces have gone on requests that a unit hasn't answered, or its next request would take that over 16, it's held back. It's asked again only when every other unit in doubt has no useful detail left, or is in the same position. Any other unit that's asleep, is declined, has routine summaries to send, or still has time to answer the last request of its share comes first. If the run ends with it held back, its reason is `no_reply`.
- A reply, however late, starts that count again. A routine summary or a restart doesn't, and nor does a reply that answers no request, such as a repeat. Where an older ledger doesn't say which replies came before a request, a reply clears just the requests up to the one that it answers.
- The wait for a reply doubles with each one that doesn't come, until the unit is heard from. Each new try is paid for, and a late reply is always used. While its verdict is unknown, the run waits for every reply that it has paid for, until `--wait` is up.
- A request costs nothing if it wasn't sent or got a 4xx. After any other failure it stays paid for.
- A sleeping unit is asked again when it wakes, and a declined one after `--patience`, or in either case as soon as it's heard from.
- A unit oversleeps once it's found asleep after a `wakes_at` that it was given, even if it's then given a later one. That lasts until it's heard from, or a request for it gets any other answer. It goes behind every other unit that can be asked, and such units are tried in turn, at most once a poll. If the run ends that way, its reason is `asleep`, unless it's held back or the allowance is spent. A try that the end of the run cuts off stays paid for.
- What a reply leaves out, or doesn't divide, isn't asked for again, except the rest of a piece whose start was overwritten.
- A message is logged and ignored whole if any of it is malformed, or if a summary ends more than 5 minutes in the future. A byte that isn't UTF-8 in any of its strings makes it malformed, and is never repaired. Other messages from units that aren't in the job are ignored silently.
- A page can't be read if it's over 16 MB, or isn't JSON for any other reason than such bytes in its messages' strings.
- If the feed can't be read at the start, the run fails. Later it keeps trying, and requests nothing meanwhile.
- After a signal, what has been read is judged for 2 more seconds, and the report is out within 10. An unknown unit with messages that weren't judged is `stopped_early`, unless it had contradicted itself. So is every such unit if the signal came before the feed's first page or between its pages.
- One worker at a time can use a state folder. Damage to its ledger anywhere but the last line stops the run.
