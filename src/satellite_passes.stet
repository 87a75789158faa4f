// Each satellite's list of passes over every station, in the order in which they rise.
import idmap { Id }
import ./catalog { Catalog, Pass, PassId, Satellite }
import ./shift { Shift }

// It's the satellite's pass, and if there's a shift, it has a length and a second in that.
spec fn belongs_under(pass: Pass, satellite: Id<Satellite>, shift: Shift?) -> Bool {
  pass.satellite == satellite
    and if shift is some(given) {
      pass.span.start < pass.span.end
        and pass.span.start < given.span.end
        and given.span.start < pass.span.end
    }
}

// The list has each of those passes once, and no others.
pub spec fn are_passes_of(
  ids: [PassId],
  passes: [Pass],
  satellite: Id<Satellite>,
  shift: Shift?,
) -> Bool {
  every id in ids {
    passes.get(Int(id)) is some(pass) and belongs_under(pass, satellite, shift)
  }
    and every at, pass in passes {
      if belongs_under(pass, satellite, shift) {
        any id in ids { Int(id) == at }
      }
    }
    and every i in 0..ids.size, j in i + 1..ids.size { ids[i] != ids[j] }
}

pub spec fn are_by_rise(ids: [PassId], passes: [Pass]) -> Bool {
  every i in 0..ids.size, j in i..ids.size {
    passes.get(Int(ids[i])) is some(earlier)
      and passes.get(Int(ids[j])) is some(later)
      and earlier.span.start <= later.span.start
  }
}

pub fn sort_passes(catalog: Catalog, shift: Shift?) -> Map<Id<Satellite>, List<PassId>> {
  claim every pass in catalog.passes { result.has(pass.satellite) }
  claim every satellite, ids in result {
    are_passes_of(ids, catalog.passes, satellite, shift) and are_by_rise(ids, catalog.passes)
  }

  var by_satellite = Map<Id<Satellite>, List<PassId>>()
  for id: PassId, pass in catalog.passes {
    invariant every earlier in catalog.passes[..Int(id)] { by_satellite.has(earlier.satellite) }
    invariant every satellite, ids in by_satellite {
      are_passes_of(ids, catalog.passes[..Int(id)], satellite, shift)
    }

    edit listed = by_satellite.get_or_insert(pass.satellite, [])
    if shift is not some(given) or pass.span.overlap(given.span) is not none { listed.push(id) }
  }

  for _, edit ids in by_satellite { ids.sort_by_int(id => catalog.passes[id].span.start) }
  by_satellite
}
