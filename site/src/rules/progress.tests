test "only a win earns stars, and nothing takes them away" {
  var progress = Progress {}
  progress.keep(Logbook {}, none)
  expect progress.stars(:first_fall) == 0
  progress.keep(Logbook {}, 8)
  progress.keep(Logbook {}, 9)
  progress.keep(Logbook {}, none)
  expect progress.stars(:first_fall) == 2 and progress.stars(:abyss) == 0
  progress.keep(Logbook {}, 6)
  expect progress.stars(:first_fall) == 3
}
