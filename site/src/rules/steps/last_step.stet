// The reading with every valve open that ends a hunt.
import ../entry { Entry }
import ../meter { Meter }

pub type LastStep = time_again | watch_in_full | done

// A wrong reading that contradicts nothing can only be caught by taking it again.
pub fn last_step(entries: [Entry], meter: Meter) -> LastStep {
  claim (result == :done) == is_confirmed(entries, meter)

  trusted = entries.filter(entry => entry.standing == :counted)
  open = trusted.filter(entry => entry.is_all_open())
  if not trusted.any(entry => entry.estimate is some(rate) and rate.range.low > 0) {
    is_watched =
      open.any(it => it.run.still_ms is some(ms) and ms >= meter.all_clear_ms(it.run.scale))
    return if is_watched { :done } else { :watch_in_full }
  }

  latest = open.filter(entry => trusted.all(it => it.is_all_open() or it.position < entry.position))
  alike = entries.filter(entry => entry.is_all_open())
  if latest.any(entry => entry.is_borne_out(alike)) { :done } else { :time_again }
}

// A flow needs two readings with every valve open that agree, the second of them later than any
// with a valve closed. Otherwise a standstill with every one open has to give the all clear.
pub spec fn is_confirmed(entries: [Entry], meter: Meter) -> Bool {
  has_flow = any entry in entries {
    entry.standing == :counted and entry.estimate is some(rate) and rate.range.low > 0
  }

  any last in entries {
    is_latest = every other in entries {
      if other.standing == :counted and other.wet.has(false) { other.position < last.position }
    }

    is_repeat = any earlier in entries {
      earlier.position < last.position
        and not earlier.wet.has(false)
        and not earlier.run.is_discarded
        and earlier.estimate?.is_steady == true
        and earlier.agrees_with(last)
    }

    last.standing == :counted
      and not last.wet.has(false)
      and if has_flow {
        is_latest and is_repeat
      } else {
        last.run.still_ms is some(ms) and meter.gives_all_clear(last.run.scale, ms)
      }
  }
}
