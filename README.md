# Enough relations to stop

`enough` tells a group of factoring workers when they can stop. It runs on Linux.

To factor a large number, workers append *relations* to files in a folder. Each relation is a line that lists the primes of a value. A relation is useless if it has a prime to an odd power and no other relation does, and discarding it can make others useless. The relations that are left are the *core*, and the core's *excess* is how many more relations it has than primes.

`enough` follows the files as they grow, verifies each line, and counts each relation once. When the excess is large enough, it writes a file named STOP in the folder, for the workers to see.

## Running it
Build the program from the top of this project:

    stet build -o tmp/enough

In this example, four workers factor random numbers until the watcher tells them to stop, which takes several seconds. The core then goes to core.txt.

    mkdir work
    tmp/enough watch work &
    watcher=$!
    (for n in 1 2 3 4; do
      until [ -e work/STOP ]; do shuf -i 2-1000000000 -n 50 | factor; sleep 0.5; done >> work/$n &
    done; wait)
    tmp/enough core work > core.txt
    kill $watcher

The watcher prints the counts as they change, and says when it has written STOP:

    files=4 rejected=0 relations=2400 core=267 primes=186 excess=81
    enough: wrote STOP

Your numbers will differ. `rejected` counts the bad lines, and `relations` counts the distinct good ones. `core` and `primes` are what's left once the useless relations have been pruned.

| Command | What it does |
|-|-|
| `enough watch FOLDER [--excess N] [--poll DURATION] [--poly FILE] [--save FILE]` | It keeps FOLDER/STOP there while the excess is at least N (64 by default), and takes it back whenever it isn't. It runs until it gets a signal. |
| `enough count FOLDER [--excess N] [--poly FILE] [--save FILE]` | It prints the counts once, and exits with 0 if there's enough, or else with 1. |
| `enough core FOLDER [--poly FILE]` | It prints the core. Save that outside FOLDER, or it counts as one more copy. |

Exit code 2 means trouble, such as a wrong option or something that `count` or `core` couldn't read.

## Relations
A line has a value of any sign, a colon and the value's primes, in any order. These two are the same relation, since they have the same value:

    360: 2 2 2 3 3 5
    360: 5 3^2 2^3   # anything after a hash is ignored

A line counts once its newline is written, if every factor is prime and they multiply to the value. A negative value counts as having the prime -1, which isn't written. A prime has to be below 2^63, and a line can have 4,096 bytes.

## How the folder is followed
Every file in FOLDER and its subfolders is read, except hidden ones and FOLDER/STOP. To withdraw a file, remove it, move it out, or start its name with a dot. The relations that only it had then stop counting.

A *look* is one pass over the folder, to read what's new. The watcher takes one when inotify reports a change. It also polls, every 10 s unless `--poll` says otherwise, for what other machines write to a shared disk.

An *audit* is a look that also reads the old lines again, to find edits. The watcher always makes one before it writes STOP or takes it back.

To *sync* a file is to flush it to the disk. The watcher syncs the workers' files before it writes STOP, so that a power cut can't keep STOP and lose them.

The watcher leaves alone a STOP that somebody else made. If that's a symbolic link it warns, since workers may not see one.

On four cores, five million relations of 60 digits take 13 s and 2 GB to load. After that, only new lines are verified, and only the relations that they may affect are pruned again.

## Saving the core
With `--save FILE`, the core is ready when the watcher writes STOP, so nothing has to read the files again. FILE gets the core as `core` prints it, with or without `--poly`, in the order that this run first saw the relations. Here a script waits for workers like those above:

    mkdir -p work out
    rm -f out/core.txt || exit 2
    tmp/enough watch work --save out/core.txt &
    watcher=$!
    while true; do
      sleep 1
      kill -0 $watcher || exit 2
      if [ -e work/STOP ] && [ -e out/core.txt ]; then break; fi
    done
    wc -l out/core.txt   # the matrix step goes here
    kill $watcher
    wait $watcher || true

It's safe to run again on the same folders, even with a higher `--excess`. An earlier STOP is there before any save, so the script removes the older FILE and waits for both. It exits with 2 if its watcher ends, as one does if an earlier watcher is still running.

- `watch` saves each time that it writes STOP, just before it does. FILE stays as it is when STOP is taken back, and while somebody else's STOP stands.
- A watcher that starts beside an earlier watcher's STOP saves once, if it finds enough when it has read every file. That STOP stays untouched, with its old counts, so no worker resumes.
- `count` saves if it has found enough and could read everything, as in `tmp/enough count work --save out/core.txt && wc -l out/core.txt`.
- An older FILE is replaced all at once, so the disk needs room for both.

FILE is refused at the start if its folder doesn't exist, or if it's a folder or the polynomials' file. So is a name in FOLDER that isn't hidden, where the core could replace a worker's file, and would keep withdrawn relations counting. The exit code is then 2, and STOP stays as it is.

## The number field sieve
With `--poly FILE`, the lines are a number field siever's, and they're verified against the job's polynomials. Here two workers look for pairs whose values have no prime above 1,000, so their lists can be empty:

    printf 'n: 397219\nY0: -81\nY1: 2\nc0: -5\nc1: 7\nc2: -1\nc3: 6\n' > job.poly
    sieve() {
      awk -v b="$1" '
        function gcd(x, y) { return y ? gcd(y, x % y) : x }
        function smooth(v) { for (p = 2; v && p < 1000; p++) while (v % p == 0) v /= p; return v*v == 1 }
        BEGIN {
          for (a = -500; a <= 500; a++)
            if (gcd(a*a, b) == 1 && smooth(2*a - 81*b) && smooth(6*a^3 - a^2*b + 7*a*b^2 - 5*b^3))
              print a "," b "::"
        }'
    }
    mkdir pairs
    tmp/enough watch pairs --poly job.poly &
    watcher=$!
    (for n in 1 2; do
      b=$n
      until [ -e pairs/STOP ]; do sieve $b; b=$((b + 2)); sleep 0.5; done >> pairs/$n &
    done; wait)
    tmp/enough core pairs --poly job.poly > core.txt
    kill $watcher

FILE has `key: value` lines, in any order, for `n`, `Y0`, `Y1` and `c0` to `c8`. Each value is a whole decimal number of up to 1,000 digits, and a missing one is 0. Other lines, and anything after `#`, are ignored. The degree d is that of the highest c that isn't 0. A pair a,b has the rational value Y1·a + Y0·b, and its algebraic value is the sum of ci·a^i·b^(d−i).

FILE is read once, at the start. It's refused if it can't be read, a key is repeated or has a bad value, n or d is below 2, Y1 is 0, or the algebraic value at a = −Y0, b = Y1 isn't a nonzero multiple of n. The exit code is then 2, and STOP stays as it is.

A line is `a,b:RATIONAL:ALGEBRAIC`, with no spaces inside. These two are the same relation, since they have the same pair:

    26,1:1d:67,3fb
    26,1::3FB

- a and b are decimal, coprime, and below 2^63 in size. b is positive, and neither value may be 0.
- Each list has primes of its side's value, below 2^63, in hexadecimal. Every one above 1,000 has to be there. Order and repeats don't matter.
- `core` prints each list in full: ascending, in lowercase, and with each prime as often as it divides.

Ideals take the place of primes, in pruning and in `primes=`. A prime p of the rational value is one ideal. A prime p of the algebraic value is the ideal (p, r), where r is a/b modulo p, or infinity if p divides b. Its power is p's power in that value, and signs don't count.

**A limit:** that simple rule also serves for primes that divide the discriminant. There one (p, r) can stand for several of the number field's true prime ideals, so `primes=` can be a little too low, and the excess too high. Leave room for that in `--excess`, and for the signs and characters that the matrix step adds.

On four cores, a million lines of a 100-digit job of degree 5 take 4.5 s and 420 MB to load.

## Limits and rare cases
### The folder
- `watch` needs a disk that has flock, and it holds FOLDER's lock for as long as it runs. So a second watcher exits with 2, and a worker's `flock work COMMAND` waits.
- A link in FOLDER isn't followed. Unless it's hidden, it makes `count` exit with 2 and save nothing, though `watch` still saves and writes STOP.
- However FOLDER is spelled, if the folder is removed, replaced or moved from where it was at the start, the watcher says so and exits with 2 by its next poll.
- An edit in the middle of a file that also grows can take about ten minutes to be noticed, however long `--poll` is. Until then the counts, and a STOP that's there already, can be wrong.
- The same ten minutes apply if a file is removed, and a longer one that's much like it gets both its name and its inode, since that can't be told from an edit. A file that's found under a new name is checked at once, and one that was merely renamed keeps counting with no gap.

### A disk that fails
- Three problems only come to light once there's enough: a FOLDER that can't be written to, a disk without fsync, and an older FILE for `--save` that's read-only.
- If a sync before STOP fails, the watcher says so, and tries again at its next look. If only the last sync fails, after STOP has appeared, it says `will try again`, and never `wrote STOP`.
- The promise about power cuts doesn't cover a disk that has reported an error, since Linux can then report success for data that it failed to write.

### A save that fails
If a save fails, as on a full disk, standard error says why, and any older FILE stays. `count` then prints its counts and exits with 2. `watch` writes STOP all the same, so STOP alone never shows that FILE is this run's. It doesn't try again until it next writes STOP, unless the disk failed at the very end of the save, for which NOTES.md has the rule.

The script above keeps waiting after a failed save, with the workers stopped. Mend the cause, and then remove STOP, which has the watcher save and write STOP again. Workers may resume meanwhile. To avoid that, end the watcher instead, and run the script again. The script also waits for as long as somebody else's STOP stands.

### Output that isn't being read
`count` and `core` wait for whoever reads their output. If it can't be written, their exit code is 101 in place of 0.

`watch` doesn't wait, so a paused terminal or a full or closed pipe never holds up STOP. It holds the lines for a reader that's behind, and past 4 MiB it drops older ones and says so on standard error. Once the reader is back, it ends up with the present counts and the latest line about STOP.

With `stty tostop`, a watcher in the background holds its lines in the same way, until it's in the foreground or the setting is off. It can still be suspended in three cases:
- Another program in its job writes to the terminal, as `tee` does in `enough watch work | tee log &`.
- It's put in the background, or the setting is turned on, just as it writes a line.
- Stet's runtime prints a warning of its own, as it does if the sync of a worker's file or a subfolder fails.

To rule those out, start the job as `(trap '' TTOU; enough watch work | tee log) &`, or keep all of its output off the terminal, with `> log 2>&1`.

## What's proved
In short, it's proved that the core and its counts are right for the relations that have been taken in, that STOP is only written if the latest look found enough, and that a save is given that whole core. Finding the files and reading their lines is only tested.

These limits apply throughout:
- No proof rules out a panic, or running out of memory.
- The proofs start from the numbers in a line or in the polynomials' file, once they've been read.
- "Prime" means that a number passes the program's test of primality, which is only tested.

**Relations without `--poly`** (src/plain_lines.stet)
- The check on a line passes exactly if each factor is prime, and they multiply to the value without its sign. That every line goes through this check is only tested.
- A line that passes keeps its value, and its power of each prime. It's spelled the same way however its factors were ordered or grouped.

**A siever's lines** (src/polynomials.stet, src/sieve_lines.stet, src/factoring.stet, src/ideals.stet, src/follower.stet, src/main.stet)
- The polynomials are accepted exactly if they meet the conditions above. They're read once, from the file that `--poly` names, and there's no look unless they were accepted.
- Every line is checked as it arrives, and only relations that are true of those polynomials count. Each has a coprime pair with b positive, and each side's list has ascending primes that multiply to that side's value without its sign. That every true line is accepted is only tested.
- Those lists have every prime that the line listed, and no other above 1,000.
- Two relations are the same exactly if their pairs are, provided that no composite number passes for a prime.
- A relation needs partners for just the ideals that it has to an odd power. Two pairs only share an algebraic ideal if they have the same a/b modulo its prime, and the two sides share none.

**The core** (src/pool.stet, src/pruning.stet, src/main.stet)
- After any additions and withdrawals, the core is exactly what pruning the files' relations from scratch gives. The counts `relations`, `core` and `primes` are right.
- Adding a relation that some file already has changes neither the count nor the core. Withdrawing a file leaves what every other file has.
- `core` prints exactly that core.
- If `count` gets as far as printing its counts, it exits with 0 exactly if the core has enough, no file was found unreadable, and no save failed. That it gets that far, and that it goes by the command line's `--excess`, is only tested.

**A look** (src/follower.stet)
- After a look, only the files that it found and could read count, and the counts are those of their relations.
- Reading one file never changes what another has. A file that's read only loses relations if it's found to have been rewritten.

**The stop file** (src/watcher.stet, src/stop_file.stet, src/follower.stet, src/main.stet)
- STOP is written only if an audit found the excess that the command line asked for, the files were then synced, and the latest look still found that excess.
- The sync is asked for every file that counts, by the name that it had when it was last read. So a file that's moved or replaced after that can miss it.
- STOP is removed only after an audit, if the latest look found too little, and if it has just been read and begins as the watcher's own does.
- If the watcher keeps finding enough and no STOP, it writes STOP. If it keeps finding too little and its own STOP, it removes it. Only a failed file operation can prevent that, and a failed save of the core can't.
- The program changes no file but STOP and the one that `--save` names. It writes each by way of a hidden temporary file.

**The saved core** (src/core_file.stet, src/saver.stet, src/watcher.stet, src/main.stet)
- A save is given every relation of the core and no other, and only begins if that core has enough. It's the core from the look just before the save, so it can have relations that are withdrawn while the save runs.
- With `--save`, the watcher only writes STOP once it has just saved, or tried to and failed. It only saves after an audit, and if it has just found no STOP, or a watcher's beside which it owes a save.
- It owes one try beside an earlier watcher's STOP, and another after any other save that's found to have failed at its end. If it keeps finding enough and a watcher's STOP, it makes the try that it owes. Which failures are found to be at the end, and that the loop carries what's owed from one look to the next, are only tested.
- With `--save`, `count` only exits with 0 if it has saved, and it doesn't save if a file was found unreadable.

**The watcher's output** (src/backlog.stet, src/main.stet)
- `watch` never uses the ordinary ways to print and log, which wait for their reader. The compiler checks that.
- The lines that are held for a reader stay within their limit, or are down to the latest of each kind. A new line pushes none out while there's room, and never the latest counts or the latest line about STOP. That held lines then reach the reader is only tested.

## What's only tested
- Tests cover splitting a file into finished lines, reading the numbers in a line or in the polynomials' file, and counting every line that's accepted.
- The test of primality is only tested. That equal values, or equal pairs, are one relation depends on it.
- Tests cover finding every file, and noticing that one has grown, or has been renamed, rewritten or made unreadable, whether by a look or an audit. They compare random changes with a slow model, move files about during a look, and try reused inodes, two disks, times that were put back and a coarse clock.
- Tests check that the looks keep coming, and on time, that a sync reaches the folders above each file, and that the stop file is right after a full disk, a failed sync, a kill or a power cut. They cut the power after random writes, moves, copies and removals.
- Tests check which names `--save` refuses, that each relation is written as a line, in the order first seen, and that FILE is whole after a kill, a power cut, a full disk or two saves at once.
- Tests check that the watcher's own writes never wait, that lines arrive whole and in order, and that a reader catches up. They also check the warnings about dropped lines and a link named STOP.
- The defaults, and the wording of the counts, are only tested.

`stet prove` runs the proofs, and `stet test --scripts` runs the tests. A module's own tests are beside it in src/. Those of whole commands are in src/command_tests/, and the watcher's are in src/watcher_tests/, with a file for each subject.

The scripts in test/ try the built program. A network disk hasn't been tried.

| Script | What it tries |
|-|-|
| example.sh, rerun.sh | This page's first example, and its script for `--save`, as they're written |
| run.sh, watch.sh | Real files, and real workers at once |
| folder.py | A folder that's removed or moved |
| output.py, background.py | Stalled and closed pipes and terminals, and a shell's job with `stty tostop` |
| save.sh, faults.sh | Saving to real folders and links, and with failing system calls |
| large.py, sieve.py | A separate model, on 200,000 relations and on a 23-digit job for the number field sieve |
