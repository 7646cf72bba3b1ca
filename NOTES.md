# Notes

## Open questions
- **What does a line look like?** The spec gives no format. We read `VALUE: PRIME PRIME^POWER …`, which is what `factor` prints, and verify a line against itself. We don't know the number that's being factored, so a sound line from another job counts. Relations of the number field sieve, with two sides and prime ideals, would need a reader of their own.
- **Does a prime with an even power make a relation useless?** Read word for word, the spec discards `147: 3 7^2` unless another relation has 7 to an odd power. But a square never needs a partner, so we only look at the primes that a relation has to an odd power.
- **How many is "sufficiently"?** The core has to have `--excess` more relations than primes, which is 64 by default.
- **What if a file is withdrawn after the stop?** The watcher keeps running, and takes its stop file back if there's no longer enough.

## Rules that must always hold
1. The core is what pruning all the accepted relations from scratch would give.
2. Copied files and repeated lines never raise the count.
3. If a file is withdrawn, relations found only there stop counting, and no others do.
4. A wrong or half-written line never counts.
5. The workers are told to stop only when there's enough, and they are told once there is.
6. The watcher never changes or removes a worker's file, or a stop file that somebody else made.
