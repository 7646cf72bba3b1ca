# Notes

README.md explains the words *look*, *audit* and *sync*.

## Rules that must always hold
1. The core is what pruning all the accepted relations from scratch would give. With `--poly` that goes by ideals, and different ideals are never partners, even if they have the same prime.
2. A relation counts once, however it's spelled, repeated or copied.
3. If a file is withdrawn, relations found only there stop counting, and no others do.
4. A wrong or half-written line never counts. With `--poly`, a line has to be true of this job's polynomials, on both sides.
5. The workers are told to stop only when there's enough, and they are told once there is, whatever becomes of the watcher's output or of a save. The exceptions are README.md's three cases under `stty tostop`.
6. The watcher never changes or removes a worker's file, or a STOP that somebody else made, even a broken link.
7. A power cut can't keep STOP and lose the relations that led to it. The exceptions are a file that's moved or replaced during the last audit, or later, and a disk that has reported an error.
8. What `--save` writes is a whole core, with at least the excess that was asked for. It's never seen half-written, even after a kill or a full disk. Unless the save fails, it's complete before the watcher's STOP appears.
9. A script like README.md's only goes on with a whole core that has the excess that its own run asked for.

## Other rules
**Lines**
- Without `--poly`, a line is verified against itself. The number that's being factored isn't known, so a sound line from another job counts.
- A square has no prime to an odd power, so it's always in the core. Zero is rejected.
- `core` prints each relation in one spelling, without its note. It prints a complete line even if that's over 4,096 bytes, and so too long to be read back.
- In a sieve's line, a and b may have a plus sign, and any number may have leading zeros. A prime has no sign, and a list has no empty item. Spaces before and after the whole line don't matter.
- The first three bad lines of each file are logged, and the rest are only counted.

**The polynomials' file**
- Spaces around a key or a value don't matter, and a key's case does. A value may have a sign, and its leading zeros count toward the 1,000 digits.
- If it's in FOLDER, it's also read as a worker's file, and its lines are rejected. A link in FOLDER that leads out of it can't be given as that file.

**The workers' files**
- A file that's cut, replaced or rewritten is withdrawn and read afresh.
- A file that's renamed or moved within FOLDER keeps counting, even if that happens during a look. Only one that's moved again and again, within moments, can be left out of a look.
- A name is new to a file if the last look didn't find the file there. Its old lines are then read again, to see that they're still there. That goes for a new hard link too, and for each file in a folder that's renamed.
- A file that can't be read is withdrawn until it can be. Symbolic links, pipes and devices aren't read. Each is reported once.

**The watcher**
- It looks at most once a second, apart from confirming a save or a change to STOP.
- If a look or a change to STOP fails, it says so and tries again.
- It never reads back what it saved, so a new run reads every file again. It leaves STOP as it is until it has done so, and when it ends.
- FOLDER has moved if its full path has changed, even if a link at the old place leads to it. The watcher also exits with 2 if FOLDER comes to name something else. It learns the full path from /proc, and without that it goes by FOLDER's name alone.
- A withdrawn relation's memory isn't freed until the watcher ends.

**The watcher's output**
- It doesn't print the counts again for bad lines alone, unless its reader is behind.
- The 4 MiB of held lines are for each reader, or for the one if both streams lead to one place. Past that it keeps just the latest counts, the latest line about STOP and the latest message. A stream that's closed, or on a full disk, is treated as stalled.
- When it ends by itself, it gives its readers two seconds for what's held. A signal ends it at once, and what's held is lost.

**STOP**
- Besides a withdrawal, new relations can have STOP taken back, if they bring more primes than relations into the core.
- STOP is the watcher's own if it begins with `# enough relations to stop: `. A folder, a link, an unreadable file or one over 1,024 bytes is somebody else's. One that a person writes in the instant between that check and a removal is lost.
- A symbolic link named STOP, broken or not, is warned of once, even before there's enough. It's warned of again only after a look has found no link there.
- The files that count aren't synced again while STOP stands. If one that rule 7 excepts was needed and lost, the next run takes STOP back.

**Saving**
- When it writes STOP, the watcher saves the core that STOP's counts describe. What arrives or is withdrawn during the save changes neither.
- If a save fails in a sync, the watcher writes STOP on time, and tries the save again at each look until it works. It can't tell a sync from the save's last write, which is a small core's only one, so a disk that fills at that write is treated alike. The save beside an earlier watcher's STOP is only ever tried once.
- The save beside an earlier watcher's STOP prints nothing, and syncs no worker's file. If there's too little at first, but that STOP can't be removed, the save is made once there's enough.
- If there's no longer enough when the save ends, or STOP can't be written, the saved core stays with no STOP. Each new try at STOP saves again, and a save that keeps failing in the same way is reported once.
- `count` saves before it prints, so the core is saved even if the counts are then lost.
- `--save` follows a link, and replaces the file that it leads to. At the start it refuses a name that can't be looked up, and a link in FOLDER that leads out of it, even a hidden one.
- `--save /dev/null` succeeds. Any other device, a pipe, or a folder that can't be written to only fails when the core is saved.
- A signal during a save can leave a hidden temporary file, which the next save removes. If a disk fails just as the new core takes the old one's name, the save is reported as failed, and the file may be either.
