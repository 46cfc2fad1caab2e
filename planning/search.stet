// Chooses a tree that fits in memory.
//
// The searches only propose trees. `Schedule.of` decides whether each one fits, so a mistake here
// can cost bits, but it can't break the caller's limit.
import ./cheapest
import ./costs { Costs }
import ./forward
import ./schedule { Parents, Schedule }

// If the cheapest tree of all fits, this returns it. Otherwise it starts from a tree of earlier
// parents, and changes one pairing at a time for as long as that helps.
pub fn choose(costs: Costs, max_lines: Int) -> Schedule {
  require max_lines >= min(costs.bands, 2)
  claim result.lines <= max_lines

  if fitted(cheapest.cheapest_tree(costs), max_lines) is some(ideal) { return ideal }

  start = forward.forward_tree(costs, max_lines)
  var best = fitted(start, max_lines) else panic("a forward tree is built to fit")
  loop {
    before = costs.of_tree(best.parents)
    for band in 0..costs.bands {
      if improved(best.parents, band, costs, max_lines) is some(better) { best = better }
    }

    if costs.of_tree(best.parents) >= before { return best }
  }
}

fn fitted(take parents: Parents, max_lines: Int) -> Schedule? {
  claim if result is some(schedule) { schedule.lines <= max_lines }

  Schedule.of(parents, max_lines) catch unfit {
    match unfit {
      :too_many_lines => return none
      :not_a_tree => panic("each search proposes only trees")
    }
  }
}

// A band gets a new parent, or becomes the root. Its first `turned` ancestors then hang from it,
// the other way up, and the pairing above those is dropped.
data Move { parent: Size?, turned: Size, saving: Int }

// Makes the move for this band that saves most and still fits, if there is one.
fn improved(parents: [Size?], band: Size, costs: Costs, max_lines: Int) -> Schedule? {
  claim if result is some(schedule) { schedule.lines <= max_lines }

  for move in saving_moves(parents, band, costs, max_lines).sorted_by(move => -move.saving) {
    if fitted(after_move(parents, band, move), max_lines) is some(schedule) { return schedule }
  }

  none
}

// A run of bands that each wait for the next needs a line for each, so longer turns aren't tried.
fn saving_moves(parents: [Size?], band: Size, costs: Costs, max_lines: Int) -> List<Move> {
  var moves = List<Move>(), top = band, saved = 0
  for turned in 0..min(max_lines, parents.size) {
    saved += costs.of(parents[top], top)
    above = parents[top] else {
      saving = saved - costs.of(none, band)
      if saving > 0 { moves.push(Move { parent: none, turned, saving }) }
      break
    }

    for parent in 0..parents.size {
      saving = saved - costs.of(parent, band)
      if saving > 0 and not is_under(parents, parent, top) {
        moves.push(Move { parent, turned, saving })
      }
    }

    saved -= costs.of(top, above)
    top = above
  }

  moves
}

// Whether `top` is this band or one of its ancestors.
fn is_under(parents: [Size?], band: Size, top: Size) -> Bool {
  var at = band
  for _ in 0..parents.size {
    if at == top { return true }
    at = parents[at] else break
  }

  false
}

fn after_move(parents: [Size?], band: Size, move: Move) -> Parents {
  var moved = copy parents, at = band
  moved[band] = move.parent
  for _ in 0..move.turned {
    above = parents[at] else panic("a move turns only ancestors that the band has")
    moved[above] = at
    at = above
  }

  moved
}
