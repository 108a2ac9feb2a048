// What a plan says to do. It can be written as JSON.
import json { Json }
import time { Date }
import ./report { Term }
import ./units { People }

// It has the day and the term of the report.
pub data Plan is Json { on: Date, term: Term, aims: List<Aim> }

// An open shortfall, a milestone that's still to come, or a target that would be lost when an
// excuse runs out. One that's out of reach has no day, no expected credit and no jobs.
pub data Aim {
  obligation: Text,
  milestone: Date,
  required: People,
  deadline: Date?,    // None if no cut is to come within the term.
  reached_by: Date?,  // The deadline, or else the first day on which the target can be reached.
  expected: People?,  // The credit on that day, with the jobs of earlier aims but not its own.
  jobs: List<Job>,
}

pub data Job {
  action: Action,
  id: Text,      // The site's, or for a build, the district's.
  by: Date,      // The last day on which it can be done and still count on the aim's day.
  gain: People,  // What it adds to the aim's obligation, after all the jobs before it.
}

pub type Action = restore | restore_and_unshare | unshare | open | open_and_unshare | build
