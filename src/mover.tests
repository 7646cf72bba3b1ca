// Somebody who moves files about while the program looks at them. `Quirk.moving` puts one to work.
import io
import random
import system

// It's made just before the program's call number `call` that lists a folder or looks a file up.
pub data Move { call: Int, from: Text, to: Text }

pub type Mover { moves: List<Move>, calls: Int = 0 }

pub fn Mover.new(take moves: List<Move>) -> Mover { Mover { moves } }

pub fn Mover.count_call(edit self) {
  for move in @moves {
    if move.call == @calls {
      outcome = Fs.rename(:path(system.any_path(move.from)), :path(system.any_path(move.to)))
      if outcome is not :done { panic("{move.from} can be moved") }
    }
  }

  @calls += 1
}

const folders: List<Text> = ["work", "work/early", "work/middle/deep", "work/wide"]

// Fills `work` with eight files, each of which has one useful relation of its own. The mover then
// moves each of them once, at one of the first `calls` calls: to a new name in any folder, to a
// name that another has left, or along with its folder.
pub fn Mover.drawn(seed: u64, calls: Int) -> Mover {
  var rng = random.new(seed), moves = List<Move>(), free_names = List<Text>()
  for folder in folders + ["work/middle/box"] { io.make_folders(system.any_path(folder)) }
  for n in 1..=8 {
    name = "{if n <= 2 { "work/middle/box" } else { folders[rng.below(folders.size)] }}/rels{n}"
    io.save(system.any_path(name), "{1 << (2 * n)}: 2^{2 * n}\n")
    if n > 2 {
      moves.push(Move { call: rng.below(calls), from: name, to: "" })
    }
  }

  moves.push(Move { call: rng.below(calls), from: "work/middle/box", to: "" })
  moves.sort_by(move => move.call)
  for at, edit move in moves {
    new_name = "{folders[rng.below(folders.size)]}/{["a", "z"][rng.below(2)]}{at}"
    move.to = if rng.below(2) == 0 { free_names.pop() else new_name } else { new_name }
    free_names.push(move.from)
  }

  Mover { moves }
}
