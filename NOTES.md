# Notes

## Open questions
- The spec gives no wire format, and doesn't say how the collector learns the fleet or who may
  call it. Requests are text, one to a datagram, and each carries a token. The hosts that have
  tokens are the fleet.
- The spec asks for fixed memory and doesn't mention saving. Nothing is saved, so after a restart
  every host is named as missing for the earlier minutes, until it sends those reports again.

## Rules that must always hold
1. For the reports received, a path's true count always lies within its stated bounds, even if no
   host listed it, or the collector had to forget it.
2. One path is declared ahead of another only when their bounds don't overlap.
3. Hosts that failed to report are named with the answer.
4. A report that arrives twice is counted once.
5. Memory is fixed, however many different paths are reported and however long the server runs.
6. No datagram can crash the server.
