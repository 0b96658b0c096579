// Rules with thousands of rectangles, under limits on time and memory.
import cellrules { Fragment, Rule }
import tasks
import ./helpers { area, sheet_of }

const limits = tasks.Limits { cpu: :total(20s), memory: 64 << 20 }

test "a rule on 500 whole columns and 4,000 single cells can be added and edited" {
  set_time_limit(120s)
  stripes = List.filled_by(500, n => area(0, 10_000, 2 * n + 2, 2 * n + 3))
  marks = List.filled_by(4_000, n => area(2 * n, 2 * n + 1, 0, 1))
  fragments = tasks.isolated(limits: limits, () => {
    var sheet = sheet_of(10_000, 1_002, [Rule { name: "a", areas: marks + stripes }])
    sheet.insert(:rows, at: 9_000, count: 1)
    sheet.remove(:rows, at: 9_000, count: 1)
    sheet.fragments("a")
  })

  expect fragments == [Fragment { areas: marks + stripes, conditions: [] }]
}
