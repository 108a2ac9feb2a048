// What an audit finds. It can be written as JSON.
import json { Json }
import time { Date }
import ./obligations { Standing }
import ./units { Days, People }

pub data Report is Json {
  on: Date,  // The day that was asked for, or the license's last day if it ended before that.
  term: Term,
  obligations: List<Obligation>,
  sites: List<Site>,
}

pub data Term { granted_until: Date, ends: Date, has_ended: Bool }

pub data Obligation {
  id: Text,
  standing: Standing,
  population: Int,
  credited: People,
  current: Goal?,  // The milestone in force.
  next: Goal?,     // The next one that falls due within the term.
  shortfalls: List<Shortfall>,
}

// A milestone, measured against the coverage on the report's day.
pub data Goal { due: Date, required: People, gap: People, districts: List<District> }

// If it isn't unserved, only shared sites reach it.
pub data District { id: Text, is_unserved: Bool, gain: People }

// A warning's date and a cure date may be still to come, and then assume that it stays short.
// They're none if the shortfall was cured without a warning, or if the term ends first.
pub data Shortfall {
  milestone: Date,
  began: Date,
  stage: Stage,
  warning_on: Date?,
  cure_by: Date?,
  cured_on: Date?,      // The cure that stands on the report's day.
  term_cut_days: Days,  // The size of one cut.
  reopened_on: List<Date> = [],
  cut_again_on: List<Date> = [],
  // The last day on which the cure could be undone, if that's to come.
  must_hold_through: Date? = none,
}

Shortfall is Json { omits_defaults = true }

// The furthest that a shortfall has gone.
pub type Stage = in_notice | warned | sanctioned

// A site that's proving has the day that it would count from, if that's within the term. One that's
// excused has the last day of its excuse.
pub data Site { id: Text, status: Status, excused_through: Date? = none, counts_from: Date? = none }

// A running site that earns full credit is `credited`, even if it's shared. One that keeps its
// credit while it's down is `excused`, shared or not.
pub type Status = off | down | proving | shared | credited | excused
