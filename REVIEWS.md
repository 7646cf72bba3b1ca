# Reviews

## 2027-01-09, at f788237
I found two small bugs, and no wrong count, wrong core, lost data or panic.

### Bugs
**1. A watcher in the background never writes STOP if its terminal has `tostop` set.** That setting is off by default. In an interactive shell:

    stty tostop
    mkdir work; echo '4: 2 2' > work/a
    enough watch work --excess 1 &

- Right: STOP appears. Rule 5 in NOTES.md says that the workers are told "whatever becomes of the watcher's output", and README.md's examples start the watcher this way.
- Seen: the watcher printed nothing, the shell listed it as `Stopped`, and there was no STOP after 15 s. With `stty -tostop`, STOP appears.

**2. `--save` refuses a hidden link in FOLDER that leads out of it.**

    mkdir work out; echo '4: 2 2' > work/a; ln -s ../out work/.out
    enough count work --excess 1 --save work/.out/core.txt

- Right: exit 0, with `4: 2^2` in out/core.txt. NOTES.md says that `--save` follows a link and takes a hidden name in FOLDER, and none of README.md's reasons for refusing applies.
- Seen: exit 2 at the start, with `can't save work/.out/core.txt: access is denied`, after a `Limits:` line that tells the user to edit package.stet. `watch` does the same, also for a link to the file itself. `--save out/core.txt` works.

### For the owner to decide
NOTES.md, README.md or the ticket allows each of these, but they could hurt a user. I saw each happen.
- **A script that waits for STOP can get the wrong FILE, or none.** A watcher that's restarted with a higher `--excess` leaves the old STOP up while it loads (2 s on two million lines), so the script goes on with the smaller core. One that's restarted with `--save` added saves nothing, so README.md's script finds no FILE if the work folder already has STOP. After a failed save, STOP appears beside the older FILE.
- **FILE can have withdrawn relations.** If a file is withdrawn during the save and there's still enough, STOP then appears with the earlier counts, and FILE has that file's relations. They also stay in FILE if it's withdrawn while STOP stands. If too little is left, the older FILE has been replaced and no STOP appears.
- **Any visible link in FOLDER, such as `latest -> a`, makes `count` exit with 2 and save nothing,** though `watch` writes STOP and saves.
- **An edit in the middle of a growing file kept a wrong STOP up for 598 s,** which is within the limit that you accepted.
- **A worker that uses `flock work COMMAND` waits while the watcher runs,** since the watcher holds that lock.
- **With `--poly`, a line of the core can be too long to read back.** It took a coefficient of 994 digits.

### What I tried
All of it was on the built program.
- Against my own model: about 150 random jobs of degree 2 to 8, with pairs near 2^63, roots at infinity and wrong lists; 116,000 primes and composites, with strong pseudoprimes; and 24 watchers through 60 steps each of appends, cuts, links, moves, replacements and restarts, checking the counts, STOP and FILE at each.
- `--save`: some fifty spellings of FILE and FOLDER, links and folders that change during a run, hard links, devices, a limit on file size, signals during a save, and three saves at once.
- Input: CRLF, a byte order mark, NULs, names that aren't UTF-8, a path of 6,000 bytes, polynomials from a pipe, and the program's own output in FOLDER.
- Output: pipes, files, terminals, a full socket, /dev/full, closed streams and `nohup`.
- Size: 200,000 files with 64 descriptors (STOP after 8 s), and 20 million lines beside 64 workers that keep renaming or removing their files (13 s).
- Not tried: a real power cut or full disk, a network disk, and another user's files.

### What's called proved
In a scratch copy, `stet prove` still passed with all four of these slips, so I corrected README.md. I didn't run the tests on them.
- A line without `--poly` is accepted without checking its factors.
- `count` is handed an excess of 1, whatever the command line says.
- `count` gives up on any folder with more than five files.
- The lines that are held for a reader are all thrown away when it stalls.

## 2027-01-09, second review, at 86fbc0d
I looked where the review above didn't, and found three more bugs, each in an uncommon case. I saw no lost data or panic. The code hasn't changed since that review, so its two bugs are still open.

### Bugs
**1. `watch .` keeps running after its folder is removed or replaced, and never writes STOP.**

    mkdir work
    (cd work; enough watch . --excess 1) &
    sleep 1; rm -r work; mkdir work; echo '4: 2 2' > work/a

- Right: it says that the folder was removed or replaced, and exits with 2, as NOTES.md says. It does that if the folder is given as `../work` or by its full path.
- Seen: one line, `will try again: .: no such file or folder`. After 40 s it was still running, and there was no STOP.
- With `mv work old` in place of `rm -r work`, it gives no message at all. Nor does `cd job; enough watch work` when job is moved away and job/work is made again. So a user who starts a job afresh has a watcher that looks alive, and workers that never stop.

**2. After one failed sync of FOLDER, the watcher never writes STOP, though the disk works again.** Here strace makes the first sync fail, and no other:

    mkdir work; echo '4: 2 2' > work/a
    strace -f -o /dev/null -e inject=fsync:error=ENOSPC:when=1 enough watch work --excess 1 --save core.txt

- Right: core.txt and STOP appear at the next look. NOTES.md says that the watcher tries again, and rule 5 that the workers are told once there's enough. If it can't recover, it should exit with 2.
- Seen: one line, `will try again: work: the disk is full`, and neither file after 30 s. With EIO and `--poll 1s`, there was no STOP after 44 more tries, in which no call to sync failed, and new relations didn't help. A new watcher wrote STOP at once.
- It does recover if the sync that fails is of a worker's file or a subfolder, or if FOLDER has 40 files.

**3. A removed file's relations can keep counting for ten minutes, if a new file is much like it.** On ext4, where work/b gets the inode that work/a had:

    mkdir work; seq 1000 1100 | factor > common
    (echo '4: 2 2'; cat common) > work/a
    enough watch work --excess 29 &
    sleep 2; rm work/a; (echo '# none'; cat common; echo '# end') > work/b

- Right: STOP goes at the next look, since no file has `4: 2 2` (SPEC.md, and rule 3). `count` gives `relations=101` and `excess=28`, and exits with 1. README.md allows ten minutes only for an edit in the middle of a file that also grows, and no file was edited.
- Seen: the counts stayed at `relations=102` and `excess=29`, and STOP stood for 598 s, with no warning. You may prefer to accept this as part of that limit.

### For the owner to decide
- **A failed sync of a worker's file only delays STOP by one look.** The second sync succeeded, and STOP appeared. Linux can report success then for data that it failed to write, so rule 7 may not hold after a disk error. I didn't see relations lost.
- **An older FILE that the user may not write isn't replaced,** even in a folder that they can write to. With mode 444, or a colleague's file of mode 644, nothing is said at the start. The save fails with `access is denied`, and STOP appears beside the older core.
- **A FOLDER that the watcher can't write to isn't reported until there's enough,** which may be days later. It then says `will try again` once, and the workers go on.
- **`watch` can't be used on a disk that refuses `flock` or `fsync`.** Without the first, it exits with 2 at the start. Without the second, it only fails once there's enough, and writes no STOP. I simulated both with strace.

### What I tried
All of it was on the built program.
- Failing disks: about 600 runs of `count --save` and `watch --save`, with an error injected at each open, listing, read, sync, rename and close in turn, or with a call missing altogether. FILE was always the older one or a whole core.
- Permissions, as root without its capabilities: other users' files and folders, sticky, read-only and unlistable folders, and a leased file.
- inotify alone, with `--poll 1h`: files held open, a worker that never pauses, subfolders that are swapped, hidden or made again, a burst of 40,000 new files, and files that are preallocated or cut under their writer.
- FOLDER as a link that's changed, or under a parent that's moved; some fifty odd names for it and its files; the edges of each option; and some fifty odd lines, with and without `--poly`.
- Size: 40,000 subfolders that are renamed, moved out and removed (4 s at most to catch up); a chain of two million relations that one line makes or breaks (3 s), and twelve copies of it (24 s); and an 8 GB sparse file beside 350 MB of junk (16 s).
- README.md's three examples. By Gaussian elimination, each core had at least as many dependencies as its excess.
- Not tried: a real power cut, full disk or network disk. The issue left out the check of what's called proved.
