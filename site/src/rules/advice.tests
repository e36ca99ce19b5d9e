import ./helpers { braided, edge, section_of, vertical, wall }
import ./meter { Count, price_aa }

fn places(section: Section, limit: ShareLimit) -> List<Text> {
  total = total_flow(section, price_aa) else panic("the section is finished")
  suggestions(section, price_aa, total, limit).map(suggestion => "{suggestion.tape}")
}

// The strips carry 14.2%, 56.8%, 21.3%, 9.5% and -1.8%.
test "a vertical is suggested on each side of a heavy strip" {
  expect places(braided(), 60) == []
  expect places(braided(), 50) == ["3.00", "4.50"]
  expect places(braided(), 10) == ["1.50", "3.00", "4.50", "6.00"]
}

test "a strong eddy is heavy too, and the island never gets a suggestion" {
  expect places(braided(), 1) == ["1.50", "3.00", "4.50", "6.00", "9.50", "10.50", "11.25"]
}

test "a strip that carries exactly the limit isn't heavy" {
  even = section_of([edge(0), vertical(1, 1, 1), vertical(2, 1, 1), edge(3)])
  expect places(even, 50) == []
  expect places(even, 49) == ["0.50", "1.50", "2.50"]
}

test "still water needs no more readings, but currents that cancel out do" {
  expect places(section_of([edge(0), vertical(1, 1, 0), edge(2)]), 10) == []
  slack = section_of([edge(0), vertical(1, 1, 1), vertical(2, 1, -1), edge(3)])
  expect places(slack, 10) == ["0.50", "1.50", "2.50"]
}

test "no strip is heavy beside the largest flow that a wild rating can give" {
  expect suggestions(braided(), price_aa, Flow.units(Int.max_value()), each(5, 100)) == []
}

test "a gap under 10 cm isn't split" {
  expect places(section_of([edge(0), vertical(0.09, 1, 1), edge(0.19)]), 10) == ["0.14"]
}

test "each thing that's missing is named" {
  section = section_of([Reading { tape: 1, depth: 1 }, edge(2), edge(3)])
  expect omissions(section, price_aa) == [:open_bank(1), :missing_speed(1), :stranded_edge(3)]
}

test "every missing speed is named, and not only the first" {
  half_counted = Reading {
    tape: 3,
    depth: 1,
    current: :two_point(Count { turns: 9, seconds: 40 }, none),
  }

  section = section_of([
    edge(0),
    Reading { tape: 1, depth: 1 },
    vertical(2, 1, 0),
    half_counted,
    wall(4, 1, none),
  ])
  expect omissions(section, price_aa) == [:missing_speed(1), :missing_speed(3), :missing_speed(4)]
}

test "5 m/s isn't yet very fast" {
  section = section_of([edge(0), vertical(1, 1, 5), vertical(2, 1, 5.001), edge(3)])
  expect doubts(section, price_aa) == [:estimated(1), :very_fast(2), :estimated(2)]
}

test "doubtful readings are pointed out" {
  hasty = Reading { tape: 1, depth: 1, current: :one_point(Count { turns: 20, seconds: 29.9 }) }
  sound = Reading { tape: 3, depth: 1, current: :one_point(Count { turns: 20, seconds: 30 }) }
  section = section_of([edge(0), hasty, edge(2), sound, vertical(4, 1, -5.1), edge(5)])
  expect doubts(section, price_aa) == [:short_count(1), :very_fast(4), :estimated(4)]
  expect omissions(section, price_aa) == [:lone_edge(2)]
}
