// Batching and repacking, which carry exposure from one lot to another.
part of gradeclock

// Whether these are different lots that are all aboard.
pub spec fn Factory.can_mix(self, ingredients: [Ingredient]) -> Bool {
  ingredients.size > 0 and every i in 0..ingredients.size {
    @is_aboard(ingredients[i].lot) and every j in 0..i { ingredients[j].lot != ingredients[i].lot }
  }
}

// A lot that's named twice is refused, because it's probably a slip for another lot, whose exposure
// would then be left out of the mix.
fn Factory.check_ingredients(self, ingredients: [Ingredient]) {
  claim succeeds == @can_mix(ingredients)

  if ingredients.is_empty() { fail Refusal.no_ingredients }
  var seen = Set<Text>()
  for i, ingredient in ingredients {
    invariant every name: Text {
      seen.has(name) == any j in 0..i { ingredients[j].lot == name }
    }

    invariant every k in 0..i {
      @is_aboard(ingredients[k].lot)
        and every j in 0..k { ingredients[j].lot != ingredients[k].lot }
    }

    _ = @find_aboard(ingredient.lot)
    if not seen.add(ingredient.lot) { fail Refusal.named_twice(ingredient.lot) }
  }
}

// No ingredient has spent more than the one at `position`, and none before it has spent as much.
pub spec fn Factory.is_first_worst(self, ingredients: [Ingredient], position: Int) -> Bool {
  worst = ingredients.get(position) else return false
  every i in 0..ingredients.size {
    spent = @spent(ingredients[i].lot)
    if i < position { spent < @spent(worst.lot) } else { spent <= @spent(worst.lot) }
  }
}

// The name of the ingredient that has spent the most. A tie goes to the first.
fn Factory.worst_of(self, ingredients: [Ingredient]) -> Text {
  proved require @can_mix(ingredients)
  claim any i in 0..ingredients.size {
    ingredients[i].lot == result and @is_first_worst(ingredients, i)
  }

  var worst = 0
  for i, ingredient in ingredients {
    invariant every j in 0..worst { @spent(ingredients[j].lot) < @spent(ingredients[worst].lot) }

    if @points(ingredient.lot) > @points(ingredients[worst].lot) { worst = i }
  }

  ingredients[worst].lot
}

fn Factory.points(self, name: Str) -> Points {
  claim result.units == @spent(name)

  @exposure_of(@lots[name]).points
}

fn Factory.use_up(edit self, ingredients: [Ingredient]) {
  proved require @can_mix(ingredients)
  claim succeeds
  claim identical(self, Factory { ..old self, lots: @lots })
  claim @lots.keys() == (old @lots).keys()
  claim every name: Text {
    @lots.has(name) == (old @lots).has(name) and @spent(name) == (old self).spent(name)
  }

  claim every name: Text {
    if uses_up(ingredients, name) {
      @has_just_finished(name, before: old self)
    } else {
      @lots.get(name) == (old @lots).get(name)
    }
  }

  for i, ingredient in ingredients {
    invariant every name: Text {
      @lots.has(name) == (old @lots).has(name) and @spent(name) == (old self).spent(name)
    }

    invariant every name: Text {
      if uses_up(ingredients[..i], name) {
        @has_just_finished(name, before: old self)
      } else {
        @lots.get(name) == (old @lots).get(name)
      }
    }

    if ingredient.is_used_up { @finish(ingredient.lot) }
  }
}

pub spec fn uses_up(ingredients: [Ingredient], name: Str) -> Bool {
  any ingredient in ingredients { ingredient.is_used_up and ingredient.lot == name }
}

// The lot's clock stopped in the present minute, and its record is otherwise as it was.
pub spec fn Factory.has_just_finished(self, name: Str, before: Factory) -> Bool {
  @lots.get(name) is some(lot)
    and lot.place == :finished(@now)
    and lot.kind == before.lots.get(name)?.kind
    and @has_record_of(name, source: name, before: before)
}

pub spec fn Factory.has_used_up(self, ingredients: [Ingredient], before: Factory) -> Bool {
  every each in ingredients {
    if each.is_used_up { @has_just_finished(each.lot, before) }
  }
}

// One mix has been recorded since `before`, with every ingredient, and no haul has.
pub spec fn Factory.has_recorded_mix(
  self,
  name: Str,
  ingredients: [Ingredient],
  before: Factory,
) -> Bool {
  mix = @mixes.last() else return false
  @mixes == before.mixes + [mix]
    and mix.lot == name
    and mix.sources == ingredients.map(each => each.lot)
    and @hauls == before.hauls
}

fn Mix.of(lot: Str, ingredients: [Ingredient]) -> Mix {
  Mix { lot, sources: ingredients.map(each => each.lot) }
}

// Makes a new batch, block or pallet out of other lots.
pub fn Factory.repack(edit self, name: Str, product: Product, room: Str, ingredients: [Ingredient])
    fails Refusal {
  claim succeeds
    == (@has_room(room) and not (old @lots).has(name) and (old self).can_mix(ingredients))
  claim if fails { identical(self, old self) } else { @is_in(name, room) }
  claim if succeeds { @lots[name].kind == product }

  // The mix has the exposure and the haul of its worst ingredient, or of the first in a tie.
  claim if succeeds {
    any i in 0..ingredients.size {
      (old self).is_first_worst(ingredients, i)
        and @has_record_of(name, source: ingredients[i].lot, before: old self)
    }
  }

  // This follows from the claim above, and is kept to say plainly that a mix never hides bad fish.
  claim if succeeds {
    every each in ingredients { @spent(name) >= (old self).spent(each.lot) }
  }

  // Fish that's left over stays where it was, with its clock running.
  claim every other: Text {
    other == name or uses_up(ingredients, other) or @lots.get(other) == (old @lots).get(other)
  }

  claim if succeeds { @has_used_up(ingredients, before: old self) }
  claim if succeeds { @has_recorded_mix(name, ingredients, before: old self) }
  claim @keeps_time_and_meters(before: old self)

  // This follows from those above, and is kept to say plainly that no other lot is charged.
  claim every other: Text { other == name or @spent(other) == (old self).spent(other) }

  if @lots.has(name) { fail Refusal.name_is_taken(name) }
  position = @find_room(room)
  @check_ingredients(ingredients)
  source = @worst_of(ingredients)
  @use_up(ingredients)
  @carry_on(name, source, product, position)
  @mixes.push(Mix.of(name, ingredients))
}

// Adds fish to a lot that already exists, such as a pallet that's being filled.
pub fn Factory.add(edit self, name: Str, ingredients: [Ingredient]) fails Refusal {
  claim succeeds
    == ((old self).is_aboard(name)
      and (old self).can_mix(ingredients)
      and not ingredients.any(each => each.lot == name))
  claim if fails { identical(self, old self) }
  claim every room: Text { @is_in(name, room) == (old self).is_in(name, room) }

  // The lot keeps its own record, unless worse fish was added. Then it takes the first worst one's.
  claim if succeeds {
    if every each in ingredients { (old self).spent(each.lot) <= (old self).spent(name) } {
      @has_record_of(name, source: name, before: old self)
    } else {
      any i in 0..ingredients.size {
        (old self).is_first_worst(ingredients, i)
          and @has_record_of(name, source: ingredients[i].lot, before: old self)
      }
    }
  }

  // This follows from the claim above, and is kept to say plainly that a mix never hides bad fish.
  claim if succeeds {
    every each in ingredients { @spent(name) >= (old self).spent(each.lot) }
  }

  // Fish that's left over stays where it was, with its clock running.
  claim every other: Text {
    other == name or uses_up(ingredients, other) or @lots.get(other) == (old @lots).get(other)
  }

  claim if succeeds { @has_used_up(ingredients, before: old self) }
  claim if succeeds { @has_recorded_mix(name, ingredients, before: old self) }
  claim @keeps_time_and_meters(before: old self)

  // This follows from those above, and is kept to say plainly that no other lot is charged.
  claim every other: Text { other == name or @spent(other) == (old self).spent(other) }

  (lot, visit) = @find_aboard(name)
  @check_ingredients(ingredients)
  if ingredients.any(each => each.lot == name) { fail Refusal.named_twice(name) }
  worst = @worst_of(ingredients)
  source: Str = if @points(worst) > @points(name) { worst } else { name }
  @use_up(ingredients)
  @carry_on(name, source, lot.kind, visit.room)
  @mixes.push(Mix.of(name, ingredients))
}
