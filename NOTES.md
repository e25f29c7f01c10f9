# Notes

## Open questions about the spec
SPEC.md is a brief, so these are decisions that the owner should confirm.

1. **How are units reached?** The spec names no protocol. The worker talks to one HTTP gateway, which relays to the units. It has no sign-in.
2. **How does a summary show missing readings?** A lowest and a highest temperature can't. Units are taken to read once a minute, and every summary has to say how many of its readings are missing. One that doesn't say is ignored.
3. **What is the allowance counted in?** Pieces, since each is a record of the same size. There is one allowance for the whole fleet.
4. **Over what time do limits apply?** One window, which the job file gives. An excursion that crosses its edge counts only for the part inside.
5. **Is the limit itself allowed?** Yes. A reading at either end of the safe range is safe, and exposure that equals a limit is within it.

## Rules that must always hold
1. The true minutes out of range, in total and in a row, lie between the bounds that I'm given.
2. A minute with no reading never counts as safe.
3. No minute is counted twice, however replies overlap, repeat or arrive out of order.
4. I'm told "within limits" or "exceeded" only if it's true.
5. No detail is requested for a verdict that is already certain.
6. The worker never spends more than the allowance, even if it's restarted.
7. A unit that sleeps or never answers doesn't hold up the others.
