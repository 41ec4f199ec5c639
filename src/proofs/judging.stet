// Shows that a Judge's chains of aliases end where a resolver's would.

part of judges

spec fn are_ends(ends: Map<Name, Name>, next: Map<Name, Name>) -> Bool {
  (every name, end in ends { chains.leads_to(name, end, next) }) and every name, target in next {
    ends.get(name) == if next.has(target) { ends.get(target) } else { target }
  }
}

spec fn are_links(next: Map<Name, Name>, files: [ZoneFile]) -> Bool {
  are_found(next, files) and every file in files { has_links(next, file.snapshot.records, files) }
}

spec fn are_found(next: Map<Name, Name>, files: [ZoneFile]) -> Bool {
  every name, onward in next { finds(:cname(onward), name, files) }
}

spec fn has_links(next: Map<Name, Name>, contents: [Record], files: [ZoneFile]) -> Bool {
  every record in contents {
    if record.data is :cname(target) {
      every onward: Name {
        if finds(:cname(onward), target, files) { next.get(target) == onward }
      }
    }
  }
}

spec fn is_target(name: Name, files: [ZoneFile]) -> Bool {
  any file in files {
    any record in file.snapshot.records { record.data == :cname(name) }
  }
}

proof fn ends_agree(judge: Judge, name: Name) {
  spec files = judge.resolver.files

  require are_distinct(files), is_target(name, files)

  claim every end: Name {
    warning_rules.ends_at(name, end, files) == (destination(name, judge.next, judge.ends) == end)
  }

  prove every end: Name {
    every steps: chains.Steps {
      warning_rules.ends_within(steps.count, name, end, files)
          == chains.leads_within(steps.count, name, end, judge.next)
        and if chains.leads_within(steps.count, name, end, judge.next) {
          destination(name, judge.next, judge.ends) == end
        }
    }
  } by {
    steps_agree(judge, steps.count, name, end)
  }

  prove judge.next.has(name) or chains.leads_within(0, name, name, judge.next)
}

proof fn steps_agree(judge: Judge, steps: Int, name: Name, end: Name) {
  spec files = judge.resolver.files

  require are_distinct(files), is_target(name, files)

  claim warning_rules.ends_within(steps, name, end, files)
    == chains.leads_within(steps, name, end, judge.next)
  claim if chains.leads_within(steps, name, end, judge.next) {
    destination(name, judge.next, judge.ends) == end
  }

  decreases max(steps, 0)

  if steps > 0 and judge.next.get(name) is some(target) {
    steps_agree(judge, steps - 1, target, end)
  }
}
