import ./parser
import ./planner
import ./windows { Settings }

// "a" is sung in sector 300, and "b" at the second mark in 310. They're drawn in 0 and in 110.
const source = "tempo 3000\nmark top\nnotes r:300 C4:10\nwords a\nmark m\nnotes C4:10\nwords b"

// Rehearses that song's plan after a change to it.
fn verdicts(change: fn(edit List<List<Command>>)) -> (Bool, Bool) {
  tune = parser.parse(source)
  var sectors = copy planner.plan(tune, Settings { allowance: 8, notice: 1 }).sectors
  change(edit sectors)
  (highlights_are_ready(tune, sectors), restarts_match(tune, sectors))
}

fn move_first(edit sectors: List<List<Command>>, from: Size, to: Size) {
  command = sectors[from].remove(0)
  sectors[to].insert(0, command)
}

test "a tile may arrive in the sector before its highlight, but no later" {
  expect verdicts((edit sectors) => move_first(edit sectors, 0, 299)) == (true, true)
  expect verdicts((edit sectors) => move_first(edit sectors, 0, 300)) == (false, true)
}

test "a tile that's missing from the last line is caught" {
  expect verdicts((edit sectors) => _ = sectors[110].remove(0)) == (false, true)
}

test "a highlight that's a sector early or late is caught" {
  to = each(299, 301)
  expect verdicts((edit sectors) => move_first(edit sectors, 300, to)) == (false, true)
}

test "a tile that's sent just before the run-in is caught" {
  expect verdicts((edit sectors) => move_first(edit sectors, 110, 109)) == (true, false)
}

test "an old line that comes back into view after the mark is caught" {
  uncover = Command.color(screen.whole, :sung)
  expect verdicts((edit sectors) => sectors[369].push(uncover)) == (true, false)
}

// Whether the dots are on time after a change to the plan. They're drawn in sector 0, and their
// beats are in 298 and 299.
fn counts_in(change: fn(edit List<List<Command>>)) -> Bool {
  tune = parser.parse("tempo 3000\ncount 2\nnotes r:300 C4:10\nwords a")
  var sectors = copy planner.plan(tune, Settings { allowance: 8, notice: 1 }).sectors
  change(edit sectors)
  dots_are_on_time(tune, sectors)
}

test "a dot's tile may arrive in the sector before the first beat, but no later" {
  expect counts_in((edit sectors) => move_first(edit sectors, 0, 297))
  expect not counts_in((edit sectors) => move_first(edit sectors, 0, 298))
}

test "a dot that goes out a sector early or late is caught" {
  (from, to) = each((298, 297), (298, 299), (299, 298), (299, 300))
  expect not counts_in((edit sectors) => move_first(edit sectors, from, to))
}
