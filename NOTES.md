# Notes

## Open questions
- Should a failed sync inside the save be tried again? One ticket says that a failed save waits for the next STOP, and a later one that the watcher saves at its next look "whichever sync failed". For now STOP is written on time (rule 13), and that save is tried at each look until it works. The program can't tell a sync from the save's last write, so a disk that fills at that write, which is a small core's only one, is tried again too. The save beside an earlier watcher's STOP never is.

## Rules that must always hold
1. The core is what pruning all the accepted relations from scratch would give.
2. Copied files and repeated lines never raise the count.
3. If a file is withdrawn, relations found only there stop counting, and no others do.
4. A wrong or half-written line never counts.
5. The workers are told to stop only when there's enough, and they are told once there is, whatever becomes of the watcher's output. The exceptions are README.md's three cases under `stty tostop`.
6. The watcher never changes or removes a worker's file, or a stop file that somebody else made, even a broken link.
7. A power cut can't keep the stop file and lose the relations that led to it. The exceptions are a file that's moved or replaced during the last audit, or later, and a disk that has reported an error.
8. With `--poly`, a line counts only if it's true of this job's polynomials, on both sides.
9. With `--poly`, the core is what pruning by ideals from scratch would give. Different ideals are never partners, even if they have the same prime.
10. With `--poly`, a pair counts once, however it's spelled or copied, and only while some file has it.
11. The file that `--save` names is never seen half-written, even after a kill or a full disk.
12. What's saved there is a whole core, with at least the excess that was asked for.
13. Unless the save fails, that file is complete before the watcher's stop file appears. A save that fails never holds back the stop file.
14. A run without `--save` saves no core, and does no work for one.
15. A script like README.md's only goes on with a whole core that has the excess that its own run asked for.

## Other rules
- Without `--poly`, a line is verified against itself. The number that's being factored isn't known, so a sound line from another job counts.
- Only the primes that a relation has to an odd power need partners. An even power dooms nothing, so `147: 3 7^2` only needs another relation with 3.
- Two lines are the same relation if their values are equal, or with `--poly` their pairs. `core` prints each in one spelling, without its note.
- A square has no odd primes, so it's always in the core. Zero is rejected.
- In the polynomials' file, spaces around a key or a value don't matter, and a key's case does. A value may have a sign, and its leading zeros count toward the 1,000 digits. `c9` isn't a key, so its line is ignored.
- The polynomials are read before the folder is touched, and a later change to their file does nothing until the next run. If that file is in the folder, it's also read as a worker's, and its lines are rejected. A link in the folder that leads out of it can't be given as that file.
- In a sieve's line, a and b may have a plus sign, and any number may have leading zeros. A prime has no sign, and a list has no empty item. Spaces before and after the whole line don't matter.
- `core` prints a complete line even if that's over 4,096 bytes, and so too long to be read back.
- A file that's cut, replaced or rewritten is withdrawn and read afresh. That includes an edit in the middle of a file that also grows, within README.md's ten minutes.
- A file that's renamed or moved within the folder keeps counting, even if that happens during a look. Only one that's moved again and again, within moments, can be left out of a look.
- A name is new to a file if the last look didn't find the file there. Its old lines are then read again, to see that they're still there. That goes for a new hard link too, and for each file in a folder that's renamed.
- A file that can't be read is withdrawn until it can be. Symbolic links, pipes and devices aren't read. Each is reported once.
- The first three bad lines of each file are logged, and the rest are only counted. `watch` doesn't print the counts again for bad lines alone, unless its reader is behind.
- `watch` holds up to 4 MiB of lines for each reader that's behind, or for the one if both streams lead to one place. Past that it drops them, but for the latest counts, the latest line about STOP and the latest message, and standard error says so, whichever stream lost them. A stream that's closed, or on a full disk, is treated as stalled.
- When `watch` ends by itself, it gives its readers two seconds for what's held. A signal ends it at once, and what's held is lost.
- The stop file is taken back whenever there's no longer enough. That can follow a withdrawal, or new relations that bring more primes than relations into the core.
- The stop file is the watcher's own if it begins with `# enough relations to stop: `. A folder, a link, an unreadable file or one over 1,024 bytes is somebody else's. One that a person writes in the instant between that check and a removal is lost.
- A symbolic link named STOP, broken or not, is warned of once, even before there's enough. It's warned of again only after a look has found no link there.
- The files that count are synced before the stop file is written, and not again while it stands. If one that rule 7 excepts was needed and lost, the next run takes the stop file back.
- The watcher never reads back what it saved, so a new run reads every file again. It leaves the stop file as it is until it has done so, and when it ends.
- The watcher looks at most once a second, apart from confirming a save or a change to the stop file.
- If a look or a change to the stop file fails, the watcher says so and tries again. It exits with 2 if another watcher holds the folder's flock.
- A folder has moved if its full path has changed, even if a link at the old place leads to it. The watcher also exits with 2 if FOLDER comes to name something else. It learns the full path from /proc, and without that it goes by FOLDER's name alone.
- A withdrawn relation's memory isn't freed until the watcher ends.
- When it writes the stop file, the watcher saves the core that its counts describe. What arrives or is withdrawn during the save doesn't change either.
- The save beside an earlier watcher's stop file prints nothing, and syncs no worker's file. If there's too little at first, but that stop file can't be removed, the save is made once there's enough.
- If there's no longer enough when the save ends, or the stop file can't be written, the saved core stays with no stop file. Each new try at the stop file saves again, and a save that keeps failing in the same way is reported once.
- `count` saves before it prints, so the core is saved even if the counts are then lost.
- `--save` follows a link, and replaces the file that it leads to. A name that can't be looked up is refused at the start. A folder that can't be written to, a pipe or a device only fails when the core is saved.
- `--save` refuses the polynomials' file, and a name in FOLDER that isn't hidden, which could break rules 3 and 6. It also refuses a link in FOLDER that leads out of it, even a hidden one, as `--poly` does.
- A signal during a save can leave a hidden temporary file, which the next save removes. If a disk fails just as the new core takes the old one's name, the save is reported as failed, and the file may be either.
