// Follows fish through the mixes, whether or not it was the worst in them. Fish only travels
// forward, so one pass finds all of it, even if it comes back to a lot that it once left.
import ./gradeclock { Factory, Mix, Origin }

// The lots that hold fish from `source`, including itself.
fn downstream(mixes: [Mix], source: Str) -> Set<Text> {
  var found = Set<Text>()
  found.add(source)
  for mix in mixes {
    if mix.sources.any(each => found.has(each)) { found.add(mix.lot) }
  }

  found
}

// The lots whose fish is in `lot`, including itself.
fn upstream(mixes: [Mix], lot: Str) -> Set<Text> {
  var found = Set<Text>()
  found.add(lot)
  for mix in reverse mixes {
    if found.has(mix.lot) { found.extend(mix.sources) }
  }

  found
}

// The hauls whose fish is in a lot, in the order hauled. A haul's own fish is in it.
pub fn made_from(ship: Factory, name: Str) -> List<Origin> {
  sources = upstream(ship.mixes, name)
  ship.hauls.filter(each => sources.has(each.haul))
}

// The other lots that have received fish from a lot, finished or not, in the order they were made.
pub fn went_into(ship: Factory, name: Str) -> List<Text> {
  reached = downstream(ship.mixes, name)
  ship.lots.keys().filter(each => reached.has(each) and each != name)
}
