import ./flow { flow_so_far }
import ./helpers { edge, flume, section_of, vertical }
import ./meter { price_aa }
import ./section { Section }
import ./strips { strips_of }

fn manning_of(section: Section) -> Manning {
  strips = strips_of(section, price_aa)
  Manning.of(strips, 1, flow_so_far(strips))
}

test "an eddy counts toward the depth by its size" {
  // The depth is (2 + 0.25) / (1 + 0.5) = 1.5 m, and 1.75 × 1.2 to the power of 5/3 is 2.371.
  manning = manning_of(section_of([edge(0), vertical(1, 2, 1), vertical(2, 0.5, -0.5), edge(3)]))
  expect F64(manning.scaled_to(1.3)).is_near(2.371, 0.001)
}

test "a river that runs backward is still backward at another level" {
  expect F64(manning_of(flume(1, 1, -1)).scaled_to(1.2)).is_near(-13.551, 0.001)
}

test "nothing flows in still water, or once the level is below the bed" {
  expect manning_of(flume(1, 1, 0)).scaled_to(1.2) == 0
  expect manning_of(flume(0.1, 0.1, 1)).scaled_to(0.7) == 0
}
