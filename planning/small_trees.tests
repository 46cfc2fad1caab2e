// A plain model of trees and the memory that they need, which calls nothing of the package's.

// Every way to give each band a parent or none, whether or not that makes a tree.
pub fn all_parent_lists(bands: Size) -> List<List<Size?>> {
  List.filled_by((bands + 1).pow(bands), number => {
    List<Size?>.filled_by(bands, band => {
      digit = number / (bands + 1).pow(band) % (bands + 1)
      if digit == bands { none } else { digit }
    })
  })
}

// Whether a band and all of its ancestors are among the first `arrived` bands.
fn can_be_coded(parents: [Size?], band: Size, arrived: Int) -> Bool {
  var at = band
  for _ in 0..parents.size {
    if at >= arrived { return false }
    at = parents[at] else return true
  }

  false
}

pub fn is_tree(parents: [Size?]) -> Bool {
  parents.count(parent => parent is none) == 1
    and List
      .filled_by(parents.size, band => can_be_coded(parents, band, parents.size))
      .all(it => it)
}

// The format's order: always the lowest band that's left whose parent isn't.
pub fn coding_order(parents: [Size?]) -> List<Size> {
  var order = List<Size>(), left = List<Size>.filled_by(parents.size, band => band)
  while left.find_where(band => not (parents[band] is some(parent) and left.has(parent)))
      is some(at) {
    order.push(left.remove(at))
  }

  order
}

// As each line arrives, counts it and the earlier ones that a band which isn't coded yet will need.
pub fn lines_needed(parents: [Size?]) -> Int {
  var most = 0
  for now in 0..parents.size {
    var held = Set.of([now])
    for band, own_parent in parents {
      if can_be_coded(parents, band, now) { continue }
      if band < now { held.add(band) }
      if own_parent is some(parent) and parent < now { held.add(parent) }
    }

    most = max(most, held.size)
  }

  most
}

pub fn all_trees(bands: Size) -> List<List<Size?>> {
  all_parent_lists(bands).filter(it => is_tree(it))
}
