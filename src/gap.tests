const openings = [
  Opening { district: 0, is_unserved: true, gain: 10 },
  Opening { district: 1, is_unserved: false, gain: 500 },
  Opening { district: 2, is_unserved: true, gain: 30 },
  Opening { district: 3, is_unserved: true, gain: 10 },
]

fn chosen(gap: People) -> List<Size> {
  districts_to_close(gap, openings).map(each => each.district)
}

test "no gap needs no districts" { expect chosen(0).is_empty() }

test "the largest unserved districts come first, and no more than are needed" {
  expect chosen(30) == [2]
  expect chosen(30.0001) == [2, 0]
  expect chosen(50) == [2, 0, 3]
}

test "districts with only shared sites are a last resort" { expect chosen(51) == [2, 0, 3, 1] }

type Few = List<u8> where it.size <= 8

test "no fewer unserved districts would do" (gains: Few, gap: u8) {
  unserved = List.filled_by(gains.size, district => {
    Opening { district, is_unserved: true, gain: People.units(Int(gains[district])) }
  })

  count = districts_to_close(People.units(Int(gap)), unserved).size
  for subset in 0..(1 << gains.size) {
    var size = 0, gained = 0
    for district, gain in gains {
      if ((subset >> district) & 1) == 1 {
        size += 1
        gained += gain
      }
    }

    expect gained < gap or size >= count
  }
}
