// Keeps the number of people credited to each obligation, as sites gain and lose their credit.
// Districts, sites and obligations are known here by their positions in the license's lists.
import ./sites { Credit }
import ./units { People, Percent, Population, share_of }

pub data District { population: Population, obligations: Set<Size> }

pub data Site { serves: Set<Size>, credit: Credit }

// A district, with how many sites of each kind serve it.
type Tally { district: District, full: Int = 0, discounted: Int = 0 }

fn Tally.credit(self) -> Credit {
  if @full > 0 { :full } else if @discounted > 0 { :discounted } else { :nothing }
}

fn Tally.add(edit self, credit: Credit, count: Int) {
  match credit {
    :full => @full += count
    :discounted => @discounted += count
    :nothing => {}
  }
}

pub fn District.credited(self, credit: Credit, shared_percent: Percent) -> People {
  match credit {
    :full => share_of(@population, 100)
    :discounted => share_of(@population, shared_percent)
    :nothing => 0
  }
}

// Returns what full credit would add to this one.
pub fn District.gain_from(self, credit: Credit, shared_percent: Percent) -> People {
  @credited(:full, shared_percent) - @credited(credit, shared_percent)
}

// A change to one site costs only as much as the districts that it serves.
pub type Coverage {
  pub readonly shared_percent: Percent,
  pub readonly sites: List<Site>,
  tallies: List<Tally>,
  totals: List<People>,
}
  claim every index, tally in @tallies {
    tally.full == serving(@sites, index, :full)
      and tally.discounted == serving(@sites, index, :discounted)
  }
  claim every obligation, total in @totals {
    total.units == @tallies.sum(tally => contribution(tally, obligation, @shared_percent))
  }

pub spec fn Coverage.districts(self) -> [District] { @tallies.map(tally => tally.district) }

spec fn serving(sites: [Site], district: Int, credit: Credit) -> Int {
  sites.count(site => site.credit == credit and site.serves.has(district))
}

pub spec fn worth(
  district: District,
  credit: Credit,
  obligation: Int,
  shared_percent: Percent,
) -> Int {
  if not district.obligations.has(obligation) { return 0 }
  credited_units(district.population, credit, shared_percent)
}

// The answer is in the units of `People`.
pub spec fn credited_units(population: Int, credit: Credit, shared_percent: Percent) -> Int {
  match credit {
    :full => population * 10_000
    :discounted => population * shared_percent.units
    :nothing => 0
  }
}

spec fn contribution(tally: Tally, obligation: Int, shared_percent: Percent) -> Int {
  worth(tally.district, tally.credit(), obligation, shared_percent)
}

// Starts with no site earning anything. `reach` has the districts that each site serves.
pub fn Coverage.new(
  districts: [District],
  reach: [Set<Size>],
  obligation_count: Size,
  shared_percent: Percent,
) -> Coverage {
  claim identical(result.districts(), districts) and result.shared_percent == shared_percent
  claim result.sites.size == reach.size
  claim every index, site in result.sites {
    identical(site.serves, reach[index]) and site.credit is :nothing
  }

  Coverage {
    shared_percent,
    sites: reach.map(serves => Site { serves, credit: :nothing }),
    tallies: districts.map(district => Tally { district }),
    totals: List.filled(obligation_count, People.units(0)),
  }
}

// How the number of sites of one kind changes when a site goes from one credit to another.
spec fn shift(from: Credit, to: Credit, kind: Credit) -> Int {
  (if to == kind { 1 } else { 0 }) - (if from == kind { 1 } else { 0 })
}

fn add_to_each(edit totals: List<People>, obligations: Set<Size>, change: People) {
  claim totals.size == (old totals).size
  claim every index, total in totals {
    total.units == (old totals)[index].units + if obligations.has(index) { change.units } else { 0 }
  }

  for obligation in obligations {
    invariant every index, total in totals {
      is_done = obligations.has(index) and not _rest.has(index)
      total.units == (old totals)[index].units + if is_done { change.units } else { 0 }
    }

    totals[obligation] += change
  }
}

pub fn Coverage.set_credit(edit self, site: Size, credit: Credit) {
  // Only that site changes, and no district does.
  claim @sites.size == (old @sites).size and @shared_percent == old @shared_percent
  claim every index, each in @sites {
    was = (old @sites)[index]
    identical(each.serves, was.serves)
      and each.credit == if index == site { credit } else { was.credit }
  }

  claim identical(@districts(), (old self).districts())

  previous = @sites[site].credit
  if credit == previous { return }

  serves = @sites[site].serves
  for district in serves {
    invariant @tallies.size == (old @tallies).size and @totals.size == (old @totals).size
    invariant every index, tally in @tallies {
      is_done = serves.has(index) and not _rest.has(index)
      was = (old @tallies)[index]
      identical(tally.district, was.district)
        and tally.full == was.full + if is_done { shift(previous, credit, :full) } else { 0 }
        and tally.discounted
          == was.discounted + if is_done { shift(previous, credit, :discounted) } else { 0 }
    }

    invariant every obligation, total in @totals {
      total.units == @tallies.sum(tally => contribution(tally, obligation, @shared_percent))
    }

    edit tally = @tallies[district]
    before = tally.district.credited(tally.credit(), @shared_percent)
    tally.add(previous, -1)
    tally.add(credit, 1)
    change = tally.district.credited(tally.credit(), @shared_percent) - before
    add_to_each(edit @totals, tally.district.obligations, change)
  }

  @sites[site].credit = credit
}

// A district earns the best credit of the sites that serve it.
pub fn Coverage.credit_of(self, district: Size) -> Credit {
  claim result == best_credit(@sites, district)

  @tallies[district].credit()
}

pub spec fn best_credit(sites: [Site], district: Int) -> Credit {
  if sites.any(site => site.credit is :full and site.serves.has(district)) { return :full }
  if sites.any(site => site.credit is :discounted and site.serves.has(district)) {
    return :discounted
  }

  :nothing
}

// Each of the obligation's districts is counted once, and no other district is counted. The answer
// is in the units of `People`.
pub spec fn people_reached(
  districts: [District],
  sites: [Site],
  obligation: Int,
  shared_percent: Percent,
) -> Int {
  range_list(0, districts.size).sum(index => {
    worth(districts[index], best_credit(sites, index), obligation, shared_percent)
  })
}

// The one credit is worth as much as the other, or more.
pub spec fn is_as_good(credit: Credit, other: Credit, shared_percent: Percent) -> Bool {
  credited_units(1, credit, shared_percent) >= credited_units(1, other, shared_percent)
}

pub proof fn more_credit_reaches_more(
  districts: [District],
  more: [Site],
  less: [Site],
  obligation: Int,
  shared_percent: Percent,
) {
  require every index in 0..districts.size {
    is_as_good(best_credit(more, index), best_credit(less, index), shared_percent)
  }

  claim people_reached(districts, more, obligation, shared_percent)
    >= people_reached(districts, less, obligation, shared_percent)

  prove every index, district in districts {
    worth(district, best_credit(more, index), obligation, shared_percent)
      >= worth(district, best_credit(less, index), obligation, shared_percent)
  }
}

pub fn Coverage.credited(self, obligation: Size) -> People {
  claim result.units == people_reached(@districts(), @sites, obligation, @shared_percent)

  total = @totals[obligation]
  prove every index, tally in @tallies { tally.credit() == best_credit(@sites, index) }
  prove total.units == range_list(0, @tallies.size)
    .sum(index => contribution(@tallies[index], obligation, @shared_percent))
  total
}
