// A made-up river, so that there's something to try on the first screen. A flood has moved its bed
// before the last visit.
import time
import ./logbook { Bank, Logbook, Site, Visit }
import ./meter { Count, Current, price_aa }
import ./section { Reading, Section }
import ./units { Depth, Level, Tape }

pub fn example_logbook() -> Logbook {
  var book = Logbook()
  book.last_changed =
    book.add_site(Site { id: 0, name: "Alder Creek (example)", span: 22, visits: visits() })
  book
}

// Each row has a tape, a depth and the turns in 40 seconds, which are negative in an eddy.
fn visit(date: Str, level: Level, tape_from: Bank, note: Str, rows: [(Tape, Depth, Int)]) -> Visit {
  var section = Section()
  for (tape, depth, turns) in rows {
    section.add(Reading { tape, depth, current: current(depth, turns) })
  }

  day = time.Date.parse(date) else panic("the example's dates are valid")
  Visit { id: 0, date: day, level, meter: price_aa, tape_from, note, section }
}

// Deep water is measured at two points, and runs faster at the upper one.
fn current(depth: Depth, turns: Int) -> Current {
  if depth == 0 { return :unmeasured }
  if depth < 0.75 { return :one_point(count(turns)) }
  :two_point(count(turns + turns / 6), count(turns - turns / 6))
}

fn count(turns: Int) -> Count {
  Count { turns: turns.abs(), seconds: 40, is_backward: turns < 0 }
}

fn visits() -> List<Visit> {
  [
    visit("2026-02-17", 1.520, :left, "High water after a week of rain.", [
      (1.1, 0.00, 0), (1.8, 0.37, 29), (2.6, 0.75, 45), (3.3, 0.98, 54), (4.0, 1.16, 63),
      (4.7, 1.26, 62), (5.5, 1.38, 68), (6.2, 1.43, 67), (6.9, 1.44, 72), (7.7, 1.39, 71),
      (8.4, 1.34, 65), (9.1, 1.22, 63), (9.9, 1.09, 58), (10.6, 0.90, 51), (11.3, 0.70, 43),
      (12.0, 0.50, 35), (12.8, 0.19, 18), (13.5, 0.00, 0), (14.4, 0.00, 0), (15.1, 0.25, 16),
      (15.9, 0.62, 28), (16.6, 0.86, 36), (17.3, 0.92, 37), (18.1, 0.89, 38), (18.8, 0.76, 15),
      (19.5, 0.63, -25), (20.3, 0.32, -16), (21.0, 0.00, 0),
    ]),
    visit("2026-04-08", 1.265, :right, "", [
      (1.5, 0.00, 0), (2.2, 0.24, -13), (2.9, 0.46, -20), (3.6, 0.60, 13), (4.2, 0.66, 30),
      (4.9, 0.65, 28), (5.6, 0.55, 27), (6.3, 0.30, 17), (7.0, 0.00, 0), (9.3, 0.00, 0),
      (10.0, 0.24, 20), (10.7, 0.46, 32), (11.4, 0.65, 41), (12.1, 0.82, 46), (12.8, 0.95, 50),
      (13.5, 1.06, 55), (14.2, 1.15, 59), (14.9, 1.18, 62), (15.6, 1.17, 59), (16.3, 1.14, 57),
      (17.0, 1.07, 57), (17.7, 0.96, 51), (18.4, 0.81, 47), (19.1, 0.59, 36), (19.8, 0.34, 27),
      (20.5, 0.00, 0),
    ]),
    visit("2026-05-27", 1.180, :left, "", [
      (1.7, 0.00, 0), (2.3, 0.27, 22), (3.0, 0.56, 37), (3.6, 0.72, 42), (4.2, 0.84, 49),
      (4.9, 0.96, 51), (5.5, 1.04, 55), (6.1, 1.09, 57), (6.8, 1.10, 55), (7.4, 1.08, 58),
      (8.1, 1.03, 56), (8.7, 0.95, 50), (9.3, 0.86, 49), (10.0, 0.72, 41), (10.6, 0.57, 37),
      (11.2, 0.41, 30), (11.9, 0.20, 19), (12.5, 0.00, 0), (15.2, 0.00, 0), (15.8, 0.25, 16),
      (16.5, 0.50, 25), (17.1, 0.57, 26), (17.8, 0.56, 26), (18.4, 0.52, 11), (19.0, 0.39, -17),
      (19.7, 0.20, -11), (20.3, 0.00, 0),
    ]),
    visit("2026-07-21", 0.905, :left, "Summer low water.", [
      (2.2, 0.00, 0), (2.7, 0.16, 15), (3.2, 0.33, 24), (3.7, 0.46, 31), (4.2, 0.59, 38),
      (4.7, 0.66, 39), (5.2, 0.73, 42), (5.7, 0.77, 43), (6.2, 0.80, 47), (6.7, 0.83, 47),
      (7.2, 0.82, 45), (7.7, 0.78, 45), (8.2, 0.74, 44), (8.7, 0.68, 39), (9.2, 0.60, 38),
      (9.7, 0.50, 32), (10.2, 0.39, 27), (10.7, 0.27, 23), (11.2, 0.13, 13), (11.7, 0.00, 0),
      (15.8, 0.00, 0), (16.3, 0.16, 11), (16.8, 0.26, 16), (17.2, 0.30, 17), (17.7, 0.31, 17),
      (18.2, 0.25, 15), (18.7, 0.19, 5), (19.1, 0.08, -6), (19.6, 0.00, 0),
    ]),
    visit(
      "2026-10-14",
      1.240,
      :left,
      "A made-up river, after a flood. Try a reading at an orange pin, or see Compare.",
      [
        (1.6, 0.00, 0), (2.2, 0.34, 27), (2.8, 0.63, 41), (3.4, 0.84, 49), (3.9, 0.97, 52),
        (4.4, 1.05, 56), (5.0, 1.10, 55), (5.8, 1.05, 54), (6.6, 0.96, 52), (7.2, 0.87, 48),
        (7.8, 0.80, 48), (8.5, 0.73, 42), (9.2, 0.65, 39), (10.0, 0.56, 35), (10.8, 0.42, 31),
        (11.6, 0.26, 21), (12.6, 0.00, 0), (15.1, 0.00, 0), (15.8, 0.32, 19), (16.5, 0.53, 26),
        (17.2, 0.60, 28), (17.9, 0.59, 28), (18.6, 0.53, 12), (19.2, 0.41, -18), (19.8, 0.22, -12),
        (20.4, 0.00, 0),
      ],
    ),
  ]
}
