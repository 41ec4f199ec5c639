// Makes entries of the records that can be malformed, and refuses the first that is.

import ./entries { Entry, are_entries_of }
import ./fields
import ./names { Name }
import ./plan { Plan }
import ./problems { BadRecord, Defect, Problem }
import ./records { RecordType }
import ./refusals { are_well_formed, is_fault }

pub fn caa_entries(plan: Plan) -> List<Entry> fails Problem {
  claim if fails problem { is_fault(problem, plan) }
  claim if succeeds {
    are_entries_of([:caa], plan, result) and are_well_formed(:caa, plan)
  }

  var found = List<Entry>()
  for index, it in plan.caa_records {
    data = fields.caa_data(it) catch defect {
      fail bad_record(it.name, RecordType { kind: :caa }, index, defect)
    }

    found.push(Entry { name: it.name, ttl: it.ttl, data })
  }

  found
}

pub fn sshfp_entries(plan: Plan) -> List<Entry> fails Problem {
  claim if fails problem { is_fault(problem, plan) }
  claim if succeeds {
    are_entries_of([:sshfp], plan, result) and are_well_formed(:sshfp, plan)
  }

  var found = List<Entry>()
  for index, it in plan.sshfp_records {
    data = fields.sshfp_data(it) catch defect {
      fail bad_record(it.name, RecordType { kind: :sshfp }, index, defect)
    }

    found.push(Entry { name: it.name, ttl: it.ttl, data })
  }

  found
}

pub fn tlsa_entries(plan: Plan) -> List<Entry> fails Problem {
  claim if fails problem { is_fault(problem, plan) }
  claim if succeeds {
    are_entries_of([:tlsa], plan, result) and are_well_formed(:tlsa, plan)
  }

  var found = List<Entry>()
  for index, it in plan.tlsa_records {
    data = fields.tlsa_data(it) catch defect {
      fail bad_record(it.name, RecordType { kind: :tlsa }, index, defect)
    }

    found.push(Entry { name: it.name, ttl: it.ttl, data })
  }

  found
}

pub fn ds_entries(plan: Plan) -> List<Entry> fails Problem {
  claim if fails problem { is_fault(problem, plan) }
  claim if succeeds {
    are_entries_of([:ds], plan, result) and are_well_formed(:ds, plan)
  }

  var found = List<Entry>()
  for index, it in plan.ds_records {
    data = fields.ds_data(it) catch defect {
      fail bad_record(it.name, RecordType { kind: :ds }, index, defect)
    }

    found.push(Entry { name: it.name, ttl: it.ttl, data })
  }

  found
}

pub fn other_entries(plan: Plan) -> List<Entry> fails Problem {
  claim if fails problem { is_fault(problem, plan) }
  claim if succeeds {
    are_entries_of([:other], plan, result) and are_well_formed(:other, plan)
  }

  var found = List<Entry>()
  for index, it in plan.other_records {
    data = fields.other_data(it) catch defect {
      fail bad_record(it.name, RecordType { kind: :other, number: it.number }, index, defect)
    }

    found.push(Entry { name: it.name, ttl: it.ttl, data })
  }

  found
}

fn bad_record(name: Name, record_type: RecordType, index: Int, defect: Defect) -> Problem {
  :bad_record(BadRecord { name, record_type, index, defect })
}
