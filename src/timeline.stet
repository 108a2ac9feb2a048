// The people credited to one obligation on every day, stored as the days on which that changed.
import ./units { Day, People }

data Step { from: Day, credited: People }

pub type Timeline { steps: List<Step> }
  claim every j in 0..@steps.size {
    every i in 0..j { @steps[i].from < @steps[j].from }
  }

pub fn Timeline.new() -> Timeline { Timeline { steps: [] } }

// Sets the figure from this day onward. Days have to be recorded in order.
pub fn Timeline.record(edit self, from: Day, credited: People) {
  require @steps.last() is not some(last) or last.from < from
  claim every day: Day {
    @on(day) == if day >= from { credited } else { (old self).on(day) }
  }

  if credited != (@steps.last()?.credited else 0) { @steps.push(Step { from, credited }) }
}

// Returns how many of the steps have begun by this day.
fn Timeline.count_by(self, day: Int) -> Int {
  claim 0 <= result <= @steps.size
  claim every i in 0..@steps.size { (i < result) == (@steps[i].from <= day) }

  @steps.partition_point(step => step.from <= day)
}

pub fn Timeline.on(self, day: Int) -> People {
  count = @count_by(day)
  if count == 0 { 0 } else { @steps[count - 1].credited }
}

pub fn Timeline.is_short(self, day: Int, required: People) -> Bool { @on(day) < required }

// Returns the first of these days on which `is_short` gives the wanted answer.
pub fn Timeline.first_day(self, from: Int, through: Int, required: People, is_short: Bool) -> Int? {
  claim if result is some(first) {
    from <= first <= through and @is_short(first, required) == is_short
  }

  claim every day: Int {
    if from <= day <= through and (result is not some(first) or day < first) {
      @is_short(day, required) != is_short
    }
  }

  if through < from { return none }
  if @is_short(from, required) == is_short { return from }
  later = @steps[@count_by(from)..@count_by(through)]
  later.first_where(step => (step.credited < required) == is_short)?.from
}
