# Notes

## Open questions
- **What does a line look like?** The spec gives no format. We read `VALUE: PRIME PRIME^POWER …`, which is what `factor` prints, and verify a line against itself. We don't know the number that's being factored, so a sound line from another job counts. Relations of the number field sieve, with two sides and prime ideals, would need a reader of their own.
- **Does a prime with an even power make a relation useless?** Read word for word, the spec discards `147: 3 7^2` unless another relation has 7 to an odd power. But a square never needs a partner, so we only look at the primes that a relation has to an odd power.
- **How many is "sufficiently"?** The core has to have `--excess` more relations than primes, which is 64 by default.
- **What if a file is withdrawn after the stop?** The watcher keeps running, and takes its stop file back if there's no longer enough.
- **Is ten minutes soon enough to notice an edit in the middle of a growing file?** Until then the watcher's counts, and a stop file that's there already, can be wrong. Noticing at once means reading each growing file whole at every look.

## Rules that must always hold
1. The core is what pruning all the accepted relations from scratch would give.
2. Copied files and repeated lines never raise the count.
3. If a file is withdrawn, relations found only there stop counting, and no others do.
4. A wrong or half-written line never counts.
5. The workers are told to stop only when there's enough, and they are told once there is, whatever becomes of the watcher's output.
6. The watcher never changes or removes a worker's file, or a stop file that somebody else made, even a broken link.

## Other rules
- Two lines are the same relation if their values are equal. `core` prints each in one spelling, without its note.
- A square has no odd primes, so it's always in the core. Zero is rejected.
- A file that's cut, replaced or rewritten is withdrawn and read afresh. An edit in the middle of a file that also grows may take about ten minutes to be noticed, however long `--poll` is, but it's always looked for before the stop file changes.
- A file that's renamed or moved within the folder keeps counting, even if that happens during a look. Only one that's moved again and again, within moments, can be left out of a look.
- A file that can't be read is withdrawn until it can be. Symbolic links, pipes and devices aren't read. Each is reported once.
- The first three bad lines of each file are logged, and the rest are only counted. `watch` doesn't print the counts again for bad lines alone, unless its reader is behind.
- `watch` holds up to 4 MiB of lines for each reader that's behind, or for the one if both streams lead to one place. Past that it drops them, but for the latest counts, the latest line about STOP and the latest message, and standard error says so. A stream that's closed, or on a full disk, is treated as stalled.
- When `watch` ends by itself, it gives its readers two seconds for what's held. A signal ends it at once, and what's held is lost.
- New relations can lower the excess, if they bring more primes than relations into the core. The stop file is taken back then too.
- The stop file is the watcher's own if it begins with `# enough relations to stop: `. A folder, a link, an unreadable file or one over 1,024 bytes is somebody else's. One that a person writes in the instant between that check and a removal is lost.
- A symbolic link named STOP, broken or not, is warned of once, even before there's enough. It's warned of again only after a look has found no link there.
- The files that count are synced before the stop file is written, so a power cut can't keep the stop file and lose the relations that led to it. That doesn't cover a file that's moved or replaced during the last audit, or later. The next run takes the stop file back if such a file was needed and lost.
- The watcher saves nothing else, so a new run reads every file again. It leaves the stop file as it is until it has done so, and when it ends.
- The watcher looks at most once a second, apart from confirming a change to the stop file.
- If a look or a change to the stop file fails, the watcher says so and tries again. It exits with 2 if its folder is removed or replaced, or if another watcher holds the folder's flock.
- A withdrawn relation's memory isn't freed until the watcher ends.
