// What it costs to predict each band from each other band.

// A cost is in thousandths of a bit for each sample. It's only an estimate, for comparing trees.
pub type Cost = u16

// There's a row for each parent. The diagonal has what each band costs as the root.
pub type Costs { pub readonly bands: Size, cells: List<Cost> }
  where bands >= 1 and cells.size == bands * bands

pub fn Costs.new(bands: Size, cost_of: fn(Size, Size) -> Cost) -> Costs {
  require bands >= 1

  Costs { bands, cells: List.filled_by(bands * bands, i => cost_of(i / bands, i % bands)) }
}

pub fn Costs.of(self, parent: Size?, band: Size) -> Int {
  @cells[(parent else band) * @bands + band]
}

pub fn Costs.of_tree(self, parents: [Size?]) -> Int {
  var total = 0
  for band, parent in parents { total += @of(parent, band) }
  total
}
