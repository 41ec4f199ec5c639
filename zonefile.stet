// Writes DNS zone files from a plan of hosts, services and delegations. Start with `build`.

pub module

part proofs/refusing, proofs/soa

must only panic explicitly

import ./src/dates
import ./src/delegations
import ./src/drafts
import ./src/lookups
import ./src/mailboxes
import ./src/names
import ./src/plan as plans
import ./src/problems
import ./src/records
import ./src/refusals
import ./src/rules
import ./src/serials
import ./src/warning_checks
import ./src/warning_rules
import ./src/warnings
import ./src/zone_files

// What a caller describes.
pub type Plan = plans.Plan
pub type Zone = plans.Zone
pub type Host = plans.Host
pub type Alias = plans.Alias
pub type MailServer = plans.MailServer
pub type Service = plans.Service
pub type TextEntry = plans.TextEntry
pub type Pointer = plans.Pointer
pub type Delegation = plans.Delegation
pub type CaaEntry = plans.CaaEntry
pub type SshfpEntry = plans.SshfpEntry
pub type TlsaEntry = plans.TlsaEntry
pub type DsEntry = plans.DsEntry
pub type OtherEntry = plans.OtherEntry

// The values in a plan.
pub type AddressRange = plans.AddressRange
pub type Name = names.Name
pub type Mailbox = mailboxes.Mailbox
pub type Seconds = records.Seconds
pub type TextValue = records.TextValue
pub type Timers = records.Timers

// The date that a build may be given.
pub type SerialDate = dates.SerialDate

// What a build returns.
pub type ZoneFile = zone_files.ZoneFile
pub type Hidden = delegations.Hidden
pub type Snapshot = serials.Snapshot
pub type Record = records.Record
pub type Data = records.Data
pub type Kind = records.Kind
pub type RecordType = records.RecordType
pub type Soa = records.Soa
pub type Mx = records.Mx
pub type Srv = records.Srv
pub type Caa = records.Caa
pub type Tag = records.Tag
pub type Sshfp = records.Sshfp
pub type Tlsa = records.Tlsa
pub type Ds = records.Ds
pub type Other = records.Other

// What `find_warnings` returns.
pub type Warning = warnings.Warning
pub type Reason = warnings.Reason

// Failures.
pub type Problem = problems.Problem
pub type BadRecord = problems.BadRecord
pub type Defect = problems.Defect
pub type BadName = names.BadName
pub type Flaw = names.Flaw
pub type BadMailbox = mailboxes.BadMailbox
pub type BadDate = dates.BadDate

// Returns a file for each of the plan's zones, in the plan's order, and the records that were left
// out because a delegation hides them. `previous` has the last snapshot of each zone that has ever
// been published, and any other zone starts at serial 1. With `today`, a zone that's new or has
// changed gets a serial of the form YYYYMMDDnn instead, but no serial ever goes back.
pub fn build(
  plan: Plan,
  previous: [Snapshot],
  today: SerialDate? = none,
) -> (List<ZoneFile>, List<Hidden>) fails Problem {
  claim if succeeds {
    result.0.size == plan.zones.size
      and every at, zone in plan.zones { result.0[at].snapshot.origin == zone.origin }
  }

  claim if succeeds {
    every file in result.0 { follows(file, previous, today) }
  }

  // A zone's records come from the plan alone, so the date affects nothing but its serial.
  claim if succeeds {
    every at, zone in plan.zones {
      result.0[at].snapshot.records == records_of(zone.origin, plan)
    }
  }

  // `find_warnings` relies on this.
  claim if succeeds { lookups.are_distinct(result.0) }

  // No record is lost silently. It's in its closest zone's file, or it's reported.
  claim if succeeds { rules.has_homes(plan) }
  claim if succeeds {
    every at, zone in plan.zones {
      rules.loses_nothing(zone, plan, result.0[at].snapshot.records, result.1)
    }
  }

  // A record is reported only if it's beneath a delegation that its zone's file has.
  claim if succeeds {
    every report in result.1 {
      any at, zone in plan.zones {
        rules.is_true_report(report, zone, plan, result.0[at].snapshot.records)
      }
    }
  }

  // A zone has the addresses that its NS records depend on, and nothing else beneath a delegation.
  claim if succeeds {
    every at, zone in plan.zones {
      rules.has_all_glue(zone.origin, plan, result.0[at].snapshot.records)
        and rules.has_nothing_else(zone, plan, result.0[at].snapshot.records)
    }
  }

  // A plan is refused only for a problem that it really has.
  claim if fails problem { refusals.is_justified(problem, plan, previous) }

  // A malformed record is always refused, even if it would be hidden.
  claim if succeeds {
    every kind: Kind { refusals.are_well_formed(kind, plan) }
  }

  // It ends even if the aliases go round in a circle.
  claim terminates

  last_published = by_origin(previous)
  assigned = drafts.assign(plan)
  var files = List<ZoneFile>(), hidden = List<Hidden>()
  for done, zone in plan.zones {
    invariant files.size == done
    invariant every at in 0..done { files[at].snapshot.origin == plan.zones[at].origin }
    invariant every at in 0..done {
      files[at].snapshot.records == records_of(plan.zones[at].origin, plan)
    }

    invariant every at in 0..done {
      rules.loses_nothing(plan.zones[at], plan, files[at].snapshot.records, hidden)
    }

    invariant every at in 0..done {
      rules.has_all_glue(plan.zones[at].origin, plan, files[at].snapshot.records)
        and rules.has_nothing_else(plan.zones[at], plan, files[at].snapshot.records)
    }

    invariant every report in hidden {
      any at in 0..done {
        rules.is_true_report(report, plan.zones[at], plan, files[at].snapshot.records)
      }
    }

    origin = zone.origin
    draft = assigned[origin]
    proof missing_glue_is_a_problem(plan, zone, draft)
    outcome = delegations.apply(origin, draft.records, draft.server_addresses)
    proof conflict_is_a_problem(plan, zone, draft, outcome.published)
    proof lone_ds_is_a_problem(plan, zone, draft.records, outcome.published)
    prove rules.has_all_glue(origin, plan, outcome.published)
    proof soa_is_published(plan, zone, draft.records, outcome.published)
    files.push(zone_files.finish(origin, outcome.published, last_published.get(origin), today))
    hidden.append(outcome.hidden)
  }

  (files, hidden)
}

// Returns a warning for each published record that can't work, such as an alias that leads nowhere.
// Pass all of one build's files, since a target is judged by the zones that are among them.
pub fn find_warnings(files: [ZoneFile]) -> List<Warning> {
  // Each warning is true of the files, and each true one is given.
  claim if lookups.are_distinct(files) {
    every warning: Warning { result.has(warning) == warning_rules.is_true(warning, files) }
  }

  claim terminates

  warning_checks.find(files)
}

// Whether the file's serial and `is_changed` are right for what was last published for its zone.
spec fn follows(file: ZoneFile, previous: [Snapshot], today: SerialDate?) -> Bool {
  now = file.snapshot
  last = previous.first_where(snapshot => snapshot.origin == now.origin)
  serials.is_right_serial(now.serial, now.records, last, today)
    and file.is_changed == (last?.serial != now.serial)
}

spec fn records_of(origin: Name, plan: Plan) -> [Record] {
  assigned = drafts.assign(plan) catch _ { return [] }
  draft = assigned.get(origin) else return []
  outcome = delegations.apply(origin, draft.records, draft.server_addresses) catch _ { return [] }
  outcome.published
}

fn by_origin(snapshots: [Snapshot]) -> Map<Name, read Snapshot> fails Problem {
  claim if fails problem {
    problem is :duplicate_snapshot(name)
      and snapshots.count(snapshot => snapshot.origin == name) > 1
  }

  claim if succeeds {
    every origin: Name {
      result.get(origin) == snapshots.first_where(snapshot => snapshot.origin == origin)
    }
  }

  var found = Map<Name, read Snapshot>()
  for snapshot in snapshots {
    if found.has(snapshot.origin) { fail :duplicate_snapshot(snapshot.origin) }
    found[snapshot.origin] = snapshot
  }

  found
}
