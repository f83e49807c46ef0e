test "the report lists the larger dry patches, and then the area that it left out" {
  lawn = Plot(fence, [house, drive])
  report(sprinklers(), lawn, disks.cover_plot(sprinklers(), lawn))
  lines = Console.print.calls.map(call => call.args.t)
  expect lines[4..11] == [
    "Dry: 97.67 m² (8 patches, 0 holes)",
    "  A patch of 69.59 m², from (-11.0, -5.0)",
    "  A patch of 16.39 m², from (-3.3, 16.0)",
    "  A patch of 8.94 m², from (16.9, -5.0)",
    "  A patch of 1.40 m², from (4.9, -5.0)",
    "  A patch of 1.23 m², from (5.0, 16.0)",
    "  Left out: 0.12 m², in patches under 0.5 m²",
  ]
}

test "the picture draws all of the dry ground" {
  coverage = disks.cover_plot(sprinklers(), Plot(fence, [house, drive]))
  dry = path_of(coverage.short_outline())
  expect dry.count("M ") == 8 and picture(sprinklers(), coverage).text().contains(dry)
}
