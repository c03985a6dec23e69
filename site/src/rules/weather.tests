import ./catalog { moon_numbered, sky_over }

fn far_nights() -> List<Weather> {
  var nights = List<Weather>()
  for number in 201..=300 {
    nights.extend(sky_over(number, moon_numbered(number)).nights)
  }

  nights
}

test "a bank covers both of its ends, and nothing beyond" {
  bank = Bank { south: 3, north: 12, chance: 60 }
  expect [2, 3, 12, 13].map(station => bank.covers(station)) == [false, true, true, false]
}

test "each night has two banks, and no station is under both" {
  for night in far_nights() {
    expect night.banks.size == 2
    for station in -38..=38 { expect night.banks.count(bank => bank.covers(station)) <= 1 }
  }
}

fn count_like(banks: [Bank], chance: Int, is_over_track: Bool) -> Int {
  banks.count(bank => bank.chance == chance and bank.covers(0) == is_over_track)
}

test "each chance comes true to within 10 points, over the track and away from it" {
  nights = far_nights()
  for chance in [40, 60, 80] {
    for is_over_track in [true, false] {
      forecast = nights.sum(night => count_like(night.banks, chance, is_over_track))
      closed = nights.sum(night => count_like(night.closed, chance, is_over_track))
      expect forecast > 100 and (100 * closed - chance * forecast).abs() <= 10 * forecast
    }
  }
}

test "the shadow passes at every whole kilometer that a margin allows, and favors neither side" {
  nights = far_nights()
  for margin in [16, 8, 4, 2, 1] {
    errors = nights.map(night => night.error(margin))
    for error in -margin..=margin { expect errors.has(error) }
    expect errors.sum().abs() < errors.size * margin / 10
  }
}

test "a clear sky has an exact track and no cloud" {
  for night in clear_sky.nights {
    expect night.error(clear_sky.first_margin) == 0 and night.banks.is_empty()
  }
}
