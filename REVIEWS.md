# Reviews

## 2027-01-09, at f788237
I found two small bugs, and no wrong count, wrong core, lost data or panic.

### Bugs
**1. A watcher in the background never writes STOP if its terminal has `tostop` set.** That setting is off by default. In an interactive shell:

    stty tostop
    mkdir work; echo '4: 2 2' > work/a
    enough watch work --excess 1 &

- Right: STOP appears. Rule 5 in NOTES.md says that the workers are told "whatever becomes of the watcher's output", and README.md's examples start the watcher this way.
- Seen: the watcher printed nothing, the shell listed it as `Stopped`, and there was no STOP after 15 s. With `stty -tostop`, STOP appears.

**2. `--save` refuses a hidden link in FOLDER that leads out of it.**

    mkdir work out; echo '4: 2 2' > work/a; ln -s ../out work/.out
    enough count work --excess 1 --save work/.out/core.txt

- Right: exit 0, with `4: 2^2` in out/core.txt. NOTES.md says that `--save` follows a link and takes a hidden name in FOLDER, and none of README.md's reasons for refusing applies.
- Seen: exit 2 at the start, with `can't save work/.out/core.txt: access is denied`, after a `Limits:` line that tells the user to edit package.stet. `watch` does the same, also for a link to the file itself. `--save out/core.txt` works.

### For the owner to decide
NOTES.md, README.md or the ticket allows each of these, but they could hurt a user. I saw each happen.
- **A script that waits for STOP can get the wrong FILE, or none.** A watcher that's restarted with a higher `--excess` leaves the old STOP up while it loads (2 s on two million lines), so the script goes on with the smaller core. One that's restarted with `--save` added saves nothing, so README.md's script finds no FILE if the work folder already has STOP. After a failed save, STOP appears beside the older FILE.
- **FILE can have withdrawn relations.** If a file is withdrawn during the save and there's still enough, STOP then appears with the earlier counts, and FILE has that file's relations. They also stay in FILE if it's withdrawn while STOP stands. If too little is left, the older FILE has been replaced and no STOP appears.
- **Any visible link in FOLDER, such as `latest -> a`, makes `count` exit with 2 and save nothing,** though `watch` writes STOP and saves.
- **An edit in the middle of a growing file kept a wrong STOP up for 598 s,** which is within the limit that you accepted.
- **A worker that uses `flock work COMMAND` waits while the watcher runs,** since the watcher holds that lock.
- **With `--poly`, a line of the core can be too long to read back.** It took a coefficient of 994 digits.

### What I tried
All of it was on the built program.
- Against my own model: about 150 random jobs of degree 2 to 8, with pairs near 2^63, roots at infinity and wrong lists; 116,000 primes and composites, with strong pseudoprimes; and 24 watchers through 60 steps each of appends, cuts, links, moves, replacements and restarts, checking the counts, STOP and FILE at each.
- `--save`: some fifty spellings of FILE and FOLDER, links and folders that change during a run, hard links, devices, a limit on file size, signals during a save, and three saves at once.
- Input: CRLF, a byte order mark, NULs, names that aren't UTF-8, a path of 6,000 bytes, polynomials from a pipe, and the program's own output in FOLDER.
- Output: pipes, files, terminals, a full socket, /dev/full, closed streams and `nohup`.
- Size: 200,000 files with 64 descriptors (STOP after 8 s), and 20 million lines beside 64 workers that keep renaming or removing their files (13 s).
- Not tried: a real power cut or full disk, a network disk, and another user's files.

### What's called proved
In a scratch copy, `stet prove` still passed with all four of these slips, so I corrected README.md. I didn't run the tests on them.
- A line without `--poly` is accepted without checking its factors.
- `count` is handed an excess of 1, whatever the command line says.
- `count` gives up on any folder with more than five files.
- The lines that are held for a reader are all thrown away when it stalls.
