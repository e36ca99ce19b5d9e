import ./helpers { Point, Small, braided, edge, river_of, section_of, vertical, wall }
import ./meter { price_aa }

test "each strip reaches halfway to its neighbors, and stops at an island" {
  strips = strips_of(braided(), price_aa)
  expect strips.map(strip => "{strip.from}-{strip.to}") == [
    "1.000-1.500", "1.500-3.000", "3.000-4.500", "4.500-6.000", "6.000-7.000",
    "9.000-9.500", "9.500-10.500", "10.500-11.250", "11.250-11.500",
  ]
}

test "a strip's flow is its width times its depth times its speed" {
  strips = strips_of(braided(), price_aa)
  expect strips[2].area() == 1.5 and strips[2].flow() == 1.2
  expect strips[7].area() == 0.15 and strips[7].flow() == -0.0375
}

test "half a centimeter isn't rounded away" {
  strips = strips_of(section_of([edge(0), vertical(0.01, 1, 1), edge(0.04)]), price_aa)
  expect strips.map(strip => "{strip.width()}") == ["0.005", "0.020", "0.015"]
}

test "a wall needs a speed, and a dry edge doesn't" {
  strips = strips_of(section_of([edge(0), vertical(1, 1, 1), wall(2, 1, none)]), price_aa)
  expect strips[0].flow() == 0
  expect strips[2].flow() is none
}

test "no strip overlaps the next, or has a width below zero" (points: [(Small, Point)]) {
  strips = strips_of(river_of(points), price_aa)
  for i, strip in strips {
    expect strip.width() >= 0
    if i > 0 { expect strips[i - 1].to <= strip.from }
  }
}
