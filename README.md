# Enough relations to stop

`enough` follows the files that search workers append relations to. It verifies each line, counts each relation once, prunes the useless ones, and writes a stop file when the useful core has enough more relations than primes. It runs on Linux.

    stet build -o tmp/enough

| Command | What it does |
|-|-|
| `enough watch FOLDER [--excess N] [--poll DURATION]` | Prints the counts as they change, and keeps FOLDER/STOP there while the core has at least N more relations than primes (64 by default). It runs until it gets a signal. |
| `enough count FOLDER [--excess N]` | Prints the counts once, and exits with 0 if there's enough, or else 1. |
| `enough core FOLDER` | Prints the useful relations. Save them outside FOLDER, or they count as one more copy. |

Exit code 2 means trouble, such as a wrong option or something that `count` or `core` couldn't read.

Here four workers factor random numbers until they're told to stop:

    mkdir work
    tmp/enough watch work &
    watcher=$!
    (for n in 1 2 3 4; do
      until [ -e work/STOP ]; do shuf -i 2-1000000000 -n 50 | factor; sleep 0.5; done >> work/$n &
    done; wait)
    tmp/enough core work > core.txt
    kill $watcher

The watcher prints lines like this one, where `relations` counts the distinct ones, and `core` and `primes` are what pruning leaves:

    files=4 rejected=0 relations=2400 core=267 primes=186 excess=81

## Relations
A line has a value of any sign, a colon and the value's primes, in any order. These two are the same relation:

    360: 2 2 2 3 3 5
    360: 5 3^2 2^3   # anything after a hash is ignored

A line counts once its newline is written, if every factor is prime and they multiply to the value. A negative value counts as having the prime -1, which isn't written. A prime has to be below 2^63, and a line can have 4,096 bytes.

Every file in FOLDER and its subfolders is read, except hidden ones. To withdraw a file, remove it, move it out, or start its name with a dot. inotify wakes the watcher, which also polls every 10 s for what other machines write to a shared disk.

On four cores, five million relations of 60 digits take 13 s and 2 GB to load. After that, only new lines are verified, and only the relations that they may affect are pruned again.

## What's proved
- After any insertions and removals, the core is exactly what pruning from scratch gives, and its relations and primes are counted correctly (src/pruning.stet).
- A relation takes part in pruning exactly while some file has it. Adding one that a file already has changes neither the count nor the core. Withdrawing a file leaves what every other file has (src/pool.stet).
- The stop file is written only if the latest look found enough. It's removed only if that look found too little, and the file had just been recognized as the watcher's own (src/watcher.stet).
- The program changes no file but STOP, which it saves by way of a hidden temporary file (src/main.stet).

The check of a line's product, made on every line, is proved to pass only if the factors multiply to the value's magnitude.

## What's only tested
- Reading a line, the test of primality, finding the primes with odd powers, giving equal relations the same spelling, handing their primes to the pruner, and passing its results on to the output and the stop file.
- Noticing that a file has grown, or has been renamed, rewritten or withdrawn. The tests compare random changes with a slow model.
- Recognizing the watcher's own stop file, and that it does get written and removed, even after a full disk, a kill or a power cut.
- The built program, with real workers at once (test/watch.sh), and against a separate model on 200,000 relations (test/large.py). A network disk hasn't been tried.
