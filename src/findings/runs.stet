// Gathers the neighboring pieces of a range, so that an audit or a comparison gives them as one.

import ../encoding/encoding { Encoding, Span }
import ../input/rules { Record, fits, meets, passes }

// Neighboring pieces that got the same answer, and the rules that shut any of them out.
pub data Run { span: Span, culprits: Set<Size> }

// Joins `next` to the last run if it comes right after it.
pub fn add_run(edit runs: List<Run>, next: Run) {
  claim every field: Text {
    every number: Int {
      include(runs, field, number) == (include(old runs, field, number) or next.has(field, number))
    }
  }

  claim every encoding: Encoding {
    every kept: List<Size> {
      if is_shut_out(encoding, kept, next)
          and (every run in old runs { is_shut_out(encoding, kept, run) }) {
        every run in runs { is_shut_out(encoding, kept, run) }
      }
    }
  }

  if edit runs.last() is some(last) and last.span.joined(next.span) is some(longer) {
    last.span = longer
    last.culprits.add_all(next.culprits)
  } else {
    runs.push(next)
  }
}

// The claims above are written in terms of these definitions, which are never compiled.

pub spec fn is_shut_out(encoding: Encoding, kept: [Size], run: Run) -> Bool {
  encoding.has_span(run.span) and every record: Record {
    if fits(record, encoding.fields)
        and meets(record, :between(run.span.field, run.span.low, run.span.high)) {
      any at in kept {
        run.culprits.has(at) and at < encoding.rules.size and not passes(record, encoding.rules[at])
      }
    }
  }
}

pub spec fn include(runs: [Run], field: Text, number: Int) -> Bool {
  any run in runs { run.has(field, number) }
}

spec fn Run.has(self, field: Text, number: Int) -> Bool {
  @span.field == field and @span.low <= number <= @span.high
}
