// Lemmas for the claims in ../audit.stet.
part of audit

// Serving every district would reach all of an obligation's people.
proof fn gains_make_up_the_rest(license: License, obligation: Int, day: Day) {
  claim people_on(license, obligation, day)
      + range_list(0, license.districts.size).sum(index => gain_on(license, obligation, index, day))
    == population_of(license.districts, obligation) * 10_000
}

// Adding up the chosen openings is the same as adding up the districts that they're in.
proof fn gains_by_district(chosen: [Opening], license: License, obligation: Int, day: Day) {
  require are_openings(chosen, license, obligation, day)
  claim total_gain(chosen) == range_list(0, license.districts.size).sum(index => {
    if chosen.any(each => each.district == index) {
      gain_on(license, obligation, index, day)
    } else {
      0
    }
  })

  if chosen.last() is some(last) {
    before = chosen[..chosen.size - 1]
    gains_by_district(before, license, obligation, day)
    sum_differs_at(
      range_list(0, license.districts.size),
      last.district,
      index => if chosen.any(each => each.district == index) {
        gain_on(license, obligation, index, day)
      } else {
        0
      },
      index => if before.any(each => each.district == index) {
        gain_on(license, obligation, index, day)
      } else {
        0
      },
    )
  }
}

proof fn serving_adds_the_gains(
  chosen: [Opening],
  suggested: [report.District],
  license: License,
  obligation: Int,
  day: Day,
) {
  require are_openings(chosen, license, obligation, day), suggested.size == chosen.size
  require every at, each in chosen { suggested[at].id == license.district_ids[each.district] }
  claim people_if_served(license, obligation, day, suggested)
    == people_on(license, obligation, day) + total_gain(chosen)

  gains_by_district(chosen, license, obligation, day)
  prove every index, id in license.district_ids {
    suggested.any(each => each.id == id) == chosen.any(each => each.district == index)
  }
}
