// Follows fish through the mixes, whether or not it was the worst in them. Fish only travels
// forward, so one pass finds all of it, even if it comes back to a lot that it once left.
import ./gradeclock { Factory, Mix, Origin }

// Whether `lot` has had fish from `source`. It has if they're the same lot, or if one of its
// ingredients had that fish before it was mixed in.
pub spec fn reaches(mixes: [Mix], source: Str, lot: Str) -> Bool {
  last = mixes.last() else return source == lot
  earlier = mixes[..mixes.size - 1]
  reaches(earlier, source, lot)
    or (last.lot == lot and any each in last.sources { reaches(earlier, source, each) })
}

// The lots that hold fish from `source`, including itself.
fn downstream(mixes: [Mix], source: Str) -> Set<Text> {
  claim every lot: Text { result.has(lot) == reaches(mixes, source, lot) }

  var found = Set<Text>()
  found.add(source)
  for i, mix in mixes {
    invariant every lot: Text { found.has(lot) == reaches(mixes[..i], source, lot) }

    if mix.sources.any(each => found.has(each)) { found.add(mix.lot) }
  }

  found
}

// The lots whose fish is in `lot`, including itself.
fn upstream(mixes: [Mix], lot: Str) -> Set<Text> {
  claim every source: Text { result.has(source) == reaches(mixes, source, lot) }

  var found = Set<Text>()
  found.add(lot)
  for i, mix in reverse mixes {
    // Fish gets to `lot` just if the earlier mixes bring it to a lot that's been found.
    invariant every source: Text {
      reaches(mixes, source, lot)
        == any via: Text { found.has(via) and reaches(mixes[..i], source, via) }
    }

    if found.has(mix.lot) { found.extend(mix.sources) }
  }

  found
}

// The hauls whose fish is in a lot, in the order hauled. A haul's own fish is in it.
pub fn made_from(ship: Factory, name: Str) -> List<Origin> {
  claim result == ship.hauls.filter(each => reaches(ship.mixes, each.haul, name))

  sources = upstream(ship.mixes, name)
  ship.hauls.filter(each => sources.has(each.haul))
}

// The other lots that have received fish from a lot, finished or not, in the order they were made.
pub fn went_into(ship: Factory, name: Str) -> List<Text> {
  claim result == ship.lots.keys().filter(each => reaches(ship.mixes, name, each) and each != name)

  reached = downstream(ship.mixes, name)
  ship.lots.keys().filter(each => reached.has(each) and each != name)
}
