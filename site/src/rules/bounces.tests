import ./contact { Thing }
import ./helpers { both_loops, busy_tape }
import ./marks { Change, marks_for }
import ./puzzles { Puzzle }

// This goes by the words that the player reads, and not by the table of scenery.
fn reads_as_a_bounce(mark: Mark) -> Bool {
  words = mark.contact.description()
  words.starts_with("Ball ")
    and ["cobbles", "house", "balcony", "far wall", "pillar", "wall", "arch"].any(
      name => words.ends_with(" hits the {name}")
    )
}

fn mark_of(mover: Thing, other: Thing, change: Change = :added) -> Mark {
  Mark { contact: Contact { tick: 0, mover, other, x: 0, y: 0, speed: 100 }, change }
}

expect shown([], true) == []

test "a ball bounces off just seven props, whether that's repeated, new or spoiled" {
  change = each(Change.all)
  hidden =
    Prop.all.filter(prop => shown([mark_of(:ball(3), :prop(prop), change: change)], true) == [])
  expect hidden.map(prop => prop.name).join(" ")
    == "cobbles house far_wall balcony pillar wall arch"
}

test "the roll never bounces, and nor does a ball off the roll or another ball" {
  kept = Prop.all.map(prop => mark_of(:roll, :prop(prop)))
    + [mark_of(:ball(1), :roll), mark_of(:ball(2), :ball(1))]
  expect shown(kept, true) == kept
}

test "on a drawn tape, the switch hides just the marks that read as bounces" (
  puzzle: Puzzle,
  seed: Int,
) {
  (last_loop, this_loop) = both_loops(puzzle, busy_tape(puzzle, seed))
  all = marks_for(last_loop.contacts, this_loop.contacts)
  expect shown(all, true) == all.filter(mark => not reads_as_a_bounce(mark))
  expect shown(all, false) == all
}
