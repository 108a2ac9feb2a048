// Audits a telecom license: replays its transmitters' histories into its coverage milestones.
//
//     found = rollout.audit(License.new(Dossier.from_json(source)), on)
pub module

import time { Date }
import ./src/audit as auditing
import ./src/dossier
import ./src/enforcement
import ./src/license
import ./src/obligations
import ./src/planning
import ./src/report
import ./src/sites
import ./src/units
import ./src/work

// What an auditor supplies.
pub type Dossier = dossier.Dossier
pub type Terms = dossier.Terms
pub type Obligation = dossier.Obligation
pub type Scope = dossier.Scope
pub type Milestone = dossier.Milestone
pub type Target = dossier.Target
pub type Sanctions = enforcement.Sanctions
pub type District = dossier.District
pub type Site = dossier.Site
pub type Event = dossier.Event
pub type Action = sites.Action

// A dossier that makes sense, or why it doesn't.
pub type License = license.License
pub type Problem = license.Problem
pub type Kind = license.Kind
pub type Flaw = license.Flaw

// What an audit finds.
pub type Report = report.Report
pub type Term = report.Term
pub type ObligationReport = report.Obligation
pub type Standing = obligations.Standing
pub type Goal = report.Goal
pub type SuggestedDistrict = report.District
pub type Shortfall = report.Shortfall
pub type Stage = report.Stage
pub type SiteReport = report.Site
pub type Status = report.Status

// What a plan says to do.
pub type Plan = work.Plan
pub type Aim = work.Aim
pub type Job = work.Job
pub type JobAction = work.Action

// Ids and quantities.
pub type Id = dossier.Id
pub type Days = units.Days
pub type Hundredths = units.Hundredths
pub type Interval = units.Interval
pub type People = units.People
pub type Percent = units.Percent
pub type Population = units.Population

// Events after the day are ignored, and so is everything after the license has ended.
pub fn audit(checked: License, on: Date) -> Report { auditing.audit(checked, on) }

// Takes the day and the term of that audit, and assumes that only the plan's jobs happen after it.
pub fn plan(checked: License, on: Date) -> Plan { planning.plan(checked, on) }
