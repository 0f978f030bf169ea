import ./planner

// "a" is sung in sector 300, and "b" at the second mark in 310. They're drawn in 0 and in 110.
const source = "tempo 3000\nmark top\nnotes r:300 C4:10\nwords a\nmark m\nnotes C4:10\nwords b"

// Rehearses that song's plan after a change to it.
fn verdicts(change: fn(edit List<List<Command>>)) -> (Bool, Bool) {
  tune = song.parse(source)
  var sectors = copy planner.plan(tune, planner.Settings { allowance: 8, notice: 1 }).sectors
  change(edit sectors)
  (highlights_are_ready(tune, sectors), restarts_match(tune, sectors))
}

fn move_first(edit sectors: List<List<Command>>, from: Size, to: Size) {
  command = sectors[from].remove(0)
  sectors[to].insert(0, command)
}

test "a tile may arrive in the sector before its highlight, but no later" {
  expect verdicts((edit sectors) => move_first(edit sectors, 0, 299)) == (true, true)
  expect verdicts((edit sectors) => move_first(edit sectors, 0, 300)) == (false, true)
}

test "a tile that's missing from the last line is caught" {
  expect verdicts((edit sectors) => _ = sectors[110].remove(0)) == (false, true)
}

test "a highlight that's a sector early or late is caught" {
  to = each(299, 301)
  expect verdicts((edit sectors) => move_first(edit sectors, 300, to)) == (false, true)
}

test "a tile that's sent just before the run-in is caught" {
  expect verdicts((edit sectors) => move_first(edit sectors, 110, 109)) == (true, false)
}

test "an old line that comes back into view after the mark is caught" {
  uncover = Command.color(screen.whole, :sung)
  expect verdicts((edit sectors) => sectors[369].push(uncover)) == (true, false)
}
