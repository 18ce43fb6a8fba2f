# Notes

## Open questions
- **Grace has run out, and usage has dipped to the soft limit, but not for a full recovery window.
  May a write take it back over?** The spec refuses writes only "until usage returns to the soft
  limit", so that minute's write is accepted, up to the hard limit. It earns no new grace, and writes
  are refused again from the next minute. Many real quota systems would refuse the write itself.
- **What does a user do about a refused write?** The spec doesn't say. Here it's lost, and isn't
  tried again. The user carries on as before, and doesn't tidy up because of the refusal. If they
  retried until it went through, all policies with the same soft limit would show the same time
  above it.

## Rules that always hold
1. Nobody's usage is ever above the hard limit.
2. Grace starts in the first minute that usage is above the soft limit.
3. Grace resets when usage has stayed at or below the soft limit for a full recovery window, and
   never after a shorter dip.
4. Once grace has run out, writes are refused until usage is back at the soft limit.
5. Nobody is refused for any other reason, and deleting always works.
6. Every policy is tried on the same users, and the same command always gives the same results.
7. The table and the timelines show what happened in the replay, however briefly it happened.
