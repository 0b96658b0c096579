import random { Rng }

const size = 8

fn random_span(edit rng: Rng) -> Span {
  start = rng.below(size)
  if rng.below(3) == 0 { Span(0, size) } else { Span(start, min(start + rng.below(5), size)) }
}

fn random_layers(edit rng: Rng) -> List<Layer> {
  var layers = List<Layer>()
  for position in 0..rng.below(8) {
    role = rng.choice([Role.sets, :sets, :may_stop, :always_stops]) else panic("no choices")
    for piece in 0..rng.below(3) {
      area = Area { rows: random_span(edit rng), columns: random_span(edit rng) }
      layers.push(Layer { area, role, position, piece })
    }
  }

  layers
}

fn blocks_of(layers: [Layer]) -> List<Block> {
  var plan = Plan.of(layers), blocks = List<Block>()
  while not plan.is_done() { blocks.push(plan.step() else continue) }
  blocks
}

test "a cell is in one block, with its layers up to the last setter before a sure stop" (
  seed: u64,
) {
  var rng = random.new(seed)
  layers = random_layers(edit rng)
  blocks = blocks_of(layers)
  for cell in (Area { rows: Span(0, size), columns: Span(0, size) }).cells() {
    var needed = layers.filter(layer => layer.area.has(cell))
    needed.truncate(needed.find_where(layer => layer.role is :always_stops) else needed.size)
    while needed.last() is some(last) and last.role is :may_stop { _ = needed.pop() }

    own = blocks.filter(block => block.area.has(cell))
    expect own.size <= 1
    expect own.flat_map(block => block.layers.filter(layer => layer.area.has(cell))) == needed
  }
}

test "the largest grid is only cut around the layers' edges" {
  all = Area { rows: Span(0, max_lines), columns: Span(0, max_lines) }
  below = Area { ..all, rows: Span(1, max_lines) }
  stop = Layer { area: all, role: :may_stop, position: 0, piece: 0 }
  header = Layer {
    area: Area { ..all, rows: Span(0, 1) },
    role: :always_stops,
    position: 1,
    piece: 0,
  }

  lock = Layer { area: all, role: :sets, position: 2, piece: 0 }
  expect blocks_of([stop, header, lock]) == [Block { area: below, layers: [stop, lock] }]
}
