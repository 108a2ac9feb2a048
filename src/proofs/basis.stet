// A lemma for the claims in ../basis.stet.
part of basis

proof fn only_the_sanctioned_cost(
  obligation: Obligation,
  found: [Shortfall],
  timeline: Timeline,
  day: Day,
  limit: Int,
) {
  require obligation.has_shortfalls(found, timeline, day)
  claim days_lost_before(found.filter(each => each.is_sanctioned()), limit)
    == days_lost_before(found, limit)

  prove every each in found { each.is_sanctioned() or each.cuts_before(limit) == 0 } by {
    enforcement.its_clock_is_right(each, timeline, limit)
    if each.began() <= limit <= each.last() {
      enforcement.counts_add_up(each.milestone, timeline, each.began(), limit, each.last() + 1)
    }
  }
}
