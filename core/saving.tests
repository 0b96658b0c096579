// Bytes that `save` didn't write.
import random
import tasks
import ../cellrules { Condition, Reference, Rule, Sheet, Value }
import ../tests/builders { area }
import ./conditions { Test }
import ./grid { Area }
import ./pieces { Piece }

const above = Reference { row: :relative(-1), column: :fixed(1) }

// The first rule's slots have the tested cell, `above`, a lost side and `above` again. It covers
// rows 0, 1 and 3, and `above` has lost its row in row 1.
fn sample() -> Sheet {
  var sheet = Sheet(rows: 5, columns: 2)
  sheet.add_rule(Rule {
    name: "rising",
    priority: 1,
    areas: [area(0, 3, 0, 2), area(4, 5, 0, 2)],
    conditions: [
      Condition { comparison: :greater, operand: :cell(above) },
      Condition { subject: :lost, comparison: :equal, operand: :cell(above) },
      Condition { subject: :constant(:text("é")), comparison: :less, operand: :constant(:blank) },
    ],
    needs: :any,
    sets: Map.of_pairs([("locked", Value.boolean(true)), ("size", :number(1.5))]),
    stops: true,
  })

  sheet.add_rule(Rule { name: "plain", areas: [area(0, 5, 0, 2)] })
  sheet.remove(:rows, at: 1, count: 1)
  sheet
}

// What the first version saved for the sample. Users' documents are like it, so it has to load.
const first_version: [u8] = embed "first_version.sheet"

test "a sheet that the first version saved still loads" {
  expect Sheet.load(first_version) == sample()
}

test "a sheet is still saved as the first version saved it" {
  expect sample().save() == first_version
}

test "data that's cut short anywhere, or has more after it, is refused" {
  data = sample().save()
  for size in 0..data.size { expect Sheet.load(data[..size]) fails :not_a_sheet }
  expect Sheet.load(data + [0]) fails :not_a_sheet
}

// Loads the sample, with a change to what was saved.
fn forged(change: fn(edit Saved)) -> Sheet {
  var saved = bytes.try_decode<Saved>(sample().save()) else panic("it was just saved")
  change(edit saved)
  Sheet.load(bytes.encode(saved))
}

test "rules have to have their own names, and be in order of priority" {
  expect forged(saved => saved.rules[1].name = "other").rule_names() == ["rising", "other"]
  expect forged(saved => saved.rules[1].name = "rising") fails :not_a_sheet
  expect forged(saved => saved.rules[1].priority = 2) fails :not_a_sheet
}

test "rectangles have to be in the grid, have cells, be apart and be rejoined" {
  areas: List<Area> = each(
    [area(0, 5, 0, 2)],
    [area(0, 4, 0, 3)],
    [area(1, 1, 0, 2)],
    [area(0, 4, 0, 2), area(0, 4, 0, 2)],
    [area(1, 2, 0, 2), area(0, 4, 1, 2)],
    [area(0, 2, 0, 2), area(2, 4, 0, 2)],
    [area(0, 4, 0, 1), area(0, 4, 1, 2)],
  )

  pieces = areas.map(one => Piece { area: one, links: [] })
  expect forged(saved => saved.rules[1].pieces = pieces) fails :not_a_sheet
}

test "a cell can't be in two rectangles that have different references" {
  expect forged(saved => saved.rules[0].pieces[1].area = area(1, 3, 0, 2)).extent.rows == 4
  expect forged(saved => saved.rules[0].pieces[1].area = area(1, 4, 0, 2)) fails :not_a_sheet
}

// Loads the sample with `link` in some slots of its first piece.
fn with_link(slots: [Int], link: Link) -> Sheet {
  forged(saved => for slot in slots { saved.rules[0].pieces[0].links[slot] = link })
}

test "a cell's references have to be what edits could make of the written ones" {
  written = Link.of(above)
  stretched = Link { ..written, row: :relative(-3) }
  expect with_link([1, 3], stretched).fragments("rising").size == 3
  expect with_link([1], stretched) fails :not_a_sheet
  expect with_link([2], written) fails :not_a_sheet
  expect with_link([0], Link {
    row: each(none, some(:relative(1))),
    column: :relative(0),
  }) fails :not_a_sheet

  for link in [
    Link { ..written, row: :fixed(0) },
    Link { ..written, row: :relative(0) },
    Link { ..written, row: :relative(1) },
    Link { ..written, column: :fixed(0) },
    Link { ..written, column: :relative(1) },
    Link { ..written, column: none },
  ] {
    expect with_link([1, 3], link) fails :not_a_sheet
  }
}

test "there has to be one reference for each slot, which was written whole or lost" {
  expect forged(saved => saved.rules[0].pieces[0].links.truncate(3)) fails :not_a_sheet
  expect forged(saved => saved.rules[1].test = saved.rules[0].test) fails :not_a_sheet
  expect forged(saved => saved.rules[0].test = Test.of([], :all).0) fails :not_a_sheet
  expect forged(saved => {
    saved.rules[0].pieces = []
    saved.rules[0].written[1].row = none
  }) fails :not_a_sheet
}

test "rectangles that cross four million times are refused in little memory" {
  wide = List.filled_by(2_000, n => area(2 * n, 2 * n + 1, 0, 4_000))
  tall = List.filled_by(2_000, n => area(0, 4_000, 2 * n, 2 * n + 1))
  expect tasks.isolated(limits: tasks.Limits { memory: 8 << 20 }, () => forged(saved => {
    saved.extent = Extent { rows: 4_000, columns: 4_000 }
    saved.rules[1].pieces = (wide + tall).map(one => Piece { area: one, links: [] })
  })) fails :not_a_sheet
}

test "damaged data is refused, or loads as a sheet that works" (seed: u64) {
  var rng = random.new(seed)
  for _ in 0..50 {
    var data = sample().save()
    data[rng.below(data.size)] ^= u8(1 << rng.below(8))
    var sheet = Sheet.load(data) catch :not_a_sheet { continue }
    _ = sheet.resolve(area(0, 9, 0, 9), _ => :blank)
    sheet.insert(:rows, at: 1, count: 1)
    for name in sheet.rule_names() { sheet.change_rule(name, sheet.rule(name)) }
    expect Sheet.load(sheet.save()).save() == sheet.save()
  }
}
