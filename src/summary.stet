// Writes a report or a plan for a person to read.
import printf
import rollout { Aim, Goal, JobAction, People, Plan, Report, Shortfall, Standing, Term }
import time { Date }

pub fn summary(found: Report) -> Text {
  var out = first_lines(found.on, found.term)
  for obligation in found.obligations {
    out.add("\n{safe(obligation.id)}: {standing_text(obligation.standing)}\n")
    out.add(
      "  Credited: {figure(obligation.credited)} of {obligation.population.with_commas()} people\n"
    )
    if obligation.current is some(goal) { out.add(goal_lines("Required since", goal)) }
    if obligation.next is some(goal) { out.add(goal_lines("Required from", goal)) }
    for shortfall in obligation.shortfalls { out.add(shortfall_lines(shortfall)) }
  }

  lacking = found.sites.filter(site => site.status is not :credited | :excused)
  if not lacking.is_empty() { out.add("\nSites without full credit\n") }
  for site in lacking {
    from = if site.counts_from is some(date) { ", counts from {date}" } else { "" }
    out.add("  {safe(site.id)}: {site.status}{from}\n")
  }

  if found.sites.any(site => site.status is :excused) { out.add("\nExcused sites\n") }
  for site in found.sites {
    if site.excused_through is some(date) { out.add("  {safe(site.id)}: through {date}\n") }
  }

  out
}

pub fn plan_summary(found: Plan) -> Text {
  var out = first_lines(found.on, found.term)
  if found.aims.is_empty() { out.add("\nNothing to plan\n") }
  for aim in found.aims {
    out.add("\n{safe(aim.obligation)} (milestone {aim.milestone}): {figure(aim.required)} ")
    out.add("{timing(aim)}\n")
    if aim.expected is some(people) { out.add("  Expected: {figure(people)}\n") }
    for job in aim.jobs {
      out.add("  {action_text(job.action)} {safe(job.id)} by {job.by}: +{figure(job.gain)}\n")
    }
  }

  out
}

// An id can't be allowed to start a line of its own, which could pass for a finding.
fn safe(id: Str) -> Text { printf.replace_control_chars(id) }

fn figure(people: People) -> Text { people.text().without_trailing_zeros().with_commas() }

table standing_text(standing: Standing) -> Str {
  :pending   => "not yet due"
  :met       => "met"
  :short     => "short, not yet warned"
  :in_cure   => "warned, in its cure period"
  :in_breach => "in breach"
}

fn first_lines(on: Date, term: Term) -> Text {
  verb = if term.has_ended { "ended" } else { "ends" }
  change = if term.ends < term.granted_until { ", shortened from {term.granted_until}" } else { "" }
  "As of {on}\nThe license {verb} on {term.ends}{change}\n"
}

fn goal_lines(label: Str, goal: Goal) -> Text {
  heading = "  {label} {goal.due}: {figure(goal.required)}"
  if goal.gap == 0 { return "{heading}\n" }

  var out = "{heading}, a gap of {figure(goal.gap)}, which these districts would close:\n"
  for district in goal.districts {
    service = if district.is_unserved { "unserved" } else { "shared sites only" }
    out.add("    {safe(district.id)} +{figure(district.gain)} ({service})\n")
  }

  out
}

fn shortfall_lines(shortfall: Shortfall) -> Text {
  is_open = shortfall.cured_on is none
  warning = when(shortfall.warning_on)
  deadline = when(shortfall.cure_by)
  cut = shortfall.term_cut_days.with_noun("day", "days")
  progress: Text = match shortfall.stage {
    :in_notice => if is_open { "warning due {warning}" } else { "no warning" }
    :warned => "warned {warning}, cure period ending {deadline}"
    :sanctioned => "warned {warning}, term cut by {cut} {deadline}"
  }

  cure = if shortfall.cured_on is some(date) { ", cured on {date}" } else { "" }
  hold = if shortfall.must_hold_through is some(date) { " if it holds through {date}" } else { "" }
  "  Shortfall from {shortfall.began} (milestone {shortfall.milestone}): {progress}{cure}{hold}\n"
    + dates_line("Reopened on", shortfall.reopened_on)
    + dates_line("Cut again on", shortfall.cut_again_on)
}

fn dates_line(label: Str, dates: [Date]) -> Text {
  if dates.is_empty() { return "" }
  listed = dates.map(date => "{date}").join(", ")
  "    {label} {listed}\n"
}

fn when(date: Date?) -> Text {
  if date is some(day) { "on {day}" } else { "after the term" }
}

fn timing(aim: Aim) -> Text {
  day = aim.reached_by else return "can't be reached within the term"
  deadline = aim.deadline else return "by {day}, with no cut to come"
  if day > deadline { "by {day}, too late for {deadline}" } else { "by {day}" }
}

table action_text(action: JobAction) -> Str {
  :restore             => "Restore"
  :restore_and_unshare => "Restore and unshare"
  :unshare             => "Unshare"
  :open                => "Open"
  :open_and_unshare    => "Open and unshare"
  :build               => "Build in"
}
