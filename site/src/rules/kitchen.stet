// The whole kitchen. `Kitchen.apply` is the only way to change one, so its claims cover the page.
// The words that they use are defined in audit.stet.
import json { Json }
import ./audit {
  brings, is_booked, is_called_for, is_grounded, is_split, lines_add_up, lines_are_called_for,
  lines_per_chore, origin_after, weight_after,
}
import ./batch { Batch }
import ./culture { Origin }
import ./jar { Habit, Jar, Place, capacity }
import ./ledger { Ledger }
import ./loaf { Loaf }
import ./recipe { Recipe }
import ./names { JarName }
import ./order { Order }
import ./paste { Grams, Ingredient, Paste, mass }
import ./strain { Strain }

pub type Step =
  | feed(JarName)
  | discard(JarName, Grams)
  | pour(from: JarName, into: JarName, grams: Grams)
  | split(from: JarName, into: JarName)
  | move(JarName, Place)
  | adopt(JarName, Habit)
  | bake(JarName, Recipe)
  | pass_hour

pub table Refusal | reason: Str {
  too_little      | "There isn’t that much in the jar."
  too_full        | "The other jar hasn’t room for that much."
  same_jar        | "A jar can’t be poured into itself."
  not_empty       | "A split needs an empty jar."
}

pub type Kitchen {
  jars: [Jar; 3] = [Jar {}, Jar {}, Jar {}],
  pub readonly hour: Size = 0,
  // All that has ever been taken from the flour sacks and the pump.
  pub readonly drawn: Paste = Paste {},
  pub readonly discarded: Paste = Paste {},
  pub readonly baked: Paste = Paste {},
  pub readonly loaves: List<Loaf> = [],
  pub readonly ledger: Ledger = Ledger(),
}
  // Every gram of each flour, and of water, is in a jar, on the compost heap or in a loaf.
  claim every item in Ingredient.all {
    @drawn.grams(item) == in_jars(@jars, item) + @discarded.grams(item) + @baked.grams(item)
  }
  claim every jar in @jars { fits_a_jar(jar.batch.paste) }
  // Nothing clings to an emptied jar, to turn up in the next starter that's raised there.
  claim every jar in @jars {
    every strain in Strain.all {
      mass(jar.batch.paste) > 0 or not jar.batch.culture.has(strain)
    }
  }
  // No method, even one that's added later, moves a gram without a line.
  claim every pub method { lines_add_up(old self, self) }

pub Kitchen is Json { is_saved = true }

pub fn Kitchen.new() -> Kitchen { Kitchen {} }

pub fn Kitchen.jar(self, name: JarName) -> read Jar { @jars[Int(name)] }

spec fn in_jars(jars: [Jar; 3], item: Ingredient) -> Int {
  jars[0].batch.paste.grams(item)
    + jars[1].batch.paste.grams(item)
    + jars[2].batch.paste.grams(item)
}

spec fn fits_a_jar(paste: Paste) -> Bool {
  paste.white + paste.wheat + paste.rye + paste.water <= capacity
}

pub fn Kitchen.best_loaf(self, order: Order) -> Loaf? {
  @loaves.filter(it => it.recipe.order == order).max_by(it => it.score())
}

pub fn Kitchen.weight(self, name: JarName) -> Grams { @jar(name).batch.weight() }

pub fn Kitchen.hosts(self, name: JarName, strain: Strain) -> Bool {
  @jar(name).batch.culture.has(strain)
}

pub spec fn Kitchen.origin(self, name: JarName, strain: Strain) -> Origin? {
  @jar(name).batch.culture.origin(strain)
}

pub fn Kitchen.apply(edit self, step: Step) {
  // A strain appears in a jar only if it came from a parent jar or in added flour.
  claim every name: JarName {
    every strain: Strain {
      if @hosts(name, strain) {
        (old self).hosts(name, strain) or brings(old self, step, name, strain)
      }
    }
  }

  // The jar's record says truly which it was, and when.
  claim every name: JarName {
    every strain: Strain {
      if @hosts(name, strain) {
        @origin(name, strain) == origin_after(old self, step, name, strain)
      }
    }
  }

  // Each jar's weight changes by just the grams that were asked for.
  claim if succeeds {
    every name: JarName { @weight(name) == weight_after(old self, step, name) }
  }

  // It writes no line in the ledger that the step didn't call for.
  claim lines_are_called_for(old self, step, self)

  // Its lines explain every change in a total or a jar, and it rewrites none of the older ones.
  claim lines_add_up(old self, self) and @ledger.continues(old @ledger) by {
    audit.booked_lines_add_up(old self, self)
  }

  // Only a bake adds a loaf, which is made from that jar as it stood. No step alters an older one.
  claim if succeeds and step is :bake(name, recipe) {
    (source, luck) = ((old self).jar(name).batch, (old self).next_luck(name))
    bread = loaf.bake(source, recipe, luck, old @loaves.size + 1, name, old @hour)
    @loaves == old @loaves + [bread]
      and every leader in bread.leaders { (old self).hosts(name, leader) }
  } else {
    @loaves == old @loaves
  }

  // A split makes twins.
  claim if succeeds and step is :split(from, into) { is_split(old self, self, from, into) }

  // Time passes only when it's asked to, and a jar keeps its habit and its place until it's told.
  claim @hour == old @hour + (if step == :pass_hour { 1 } else { 0 })
  claim every name: JarName {
    // A twin takes its parent's.
    model = if succeeds and step is :split(from, into) and into == name { from } else { name }
    (was, now) = ((old self).jar(model), @jar(name))
    now.habit == (if step is :adopt(jar, habit) and jar == name { habit } else { was.habit })
      and now.place == (if step is :move(jar, place) and jar == name { place } else { was.place })
  }

  // A step is refused just when there's a reason to, and the reason that's given is a true one.
  claim fails == (any refusal: Refusal { is_grounded(refusal, old self, step) })
  claim if fails refusal { is_grounded(refusal, old self, step) }
  claim if fails { identical(self, old self) }

  match step {
    :feed(name) => @feed(name)
    :discard(name, grams) => @discard(name, grams)
    :pour(from, into, grams) => @pour(from, into, grams)
    :split(from, into) => @split(from, into)
    :move(name, place) => @jars[Int(name)].place = place
    :adopt(name, habit) => @jars[Int(name)].habit = habit
    :bake(name, recipe) => @bake(name, recipe)
    :pass_hour => @pass_hour()
  }
}

// Twins count on from the same luck, or chance would tell their loaves apart.
fn Kitchen.next_luck(self, name: JarName) -> Int { @jar(name).next_luck else (@loaves.size + 1) }

fn Kitchen.feed(edit self, name: JarName) {
  spec usual = (old self).jar(name).habit
  claim @weight(name) == min(old @weight(name), usual.keep) + usual.flour_grams + usual.water
  claim @drawn.of_flour(usual.flour) == (old @drawn).of_flour(usual.flour) + usual.flour_grams
  claim @drawn.weight() == old @drawn.weight() + usual.flour_grams + usual.water
  claim @drawn.water == old @drawn.water + usual.water
  claim is_booked(old self, self, lines_per_chore)
  claim lines_are_called_for(old self, :feed(name), self)
  claim every strain: Strain {
    if @hosts(name, strain) {
      @origin(name, strain) == origin_after(old self, :feed(name), name, strain)
    }
  }

  @compost(name, @jar(name).surplus())
  habit = @jar(name).habit
  @jars[Int(name)].add_meal(@hour)
  @drawn.add(habit.meal())
  @ledger.write(@hour, name, :fed, habit.meal())
}

fn Kitchen.discard(edit self, name: JarName, grams: Grams) {
  claim is_booked(old self, self, lines_per_chore)
  claim lines_are_called_for(old self, :discard(name, grams), self)
  claim succeeds == (grams <= old @weight(name))
  claim if succeeds { @weight(name) == old @weight(name) - grams }
  claim if succeeds { @discarded.weight() == old @discarded.weight() + grams }

  if grams > @weight(name) { fail Refusal.too_little }
  @compost(name, grams)
}

fn Kitchen.compost(edit self, name: JarName, grams: Grams) {
  scoop = @jars[Int(name)].scoop(grams)
  @discarded.add(scoop.paste)
  @ledger.write(@hour, name, :discarded, scoop.paste)
}

fn Kitchen.pour(edit self, from: JarName, into: JarName, grams: Grams) {
  claim succeeds
    == (from != into and grams <= old @weight(from) and old @weight(into) + grams <= capacity)
  claim if succeeds { @weight(from) == old @weight(from) - grams }
  claim if succeeds { @weight(into) == old @weight(into) + grams }
  claim is_booked(old self, self, lines_per_chore)
  claim lines_are_called_for(old self, :pour(from, into, grams), self)
  claim @drawn == old @drawn and @discarded == old @discarded
  claim every strain: Strain {
    if @hosts(into, strain) {
      @origin(into, strain) == origin_after(old self, :pour(from, into, grams), into, strain)
    }
  }

  if from == into { fail Refusal.same_jar }
  if grams > @weight(from) { fail Refusal.too_little }
  if grams > @jar(into).room() { fail Refusal.too_full }

  // A starter that's poured into an empty jar is as hungry as its parent.
  if @weight(into) == 0 { @jars[Int(into)].hours_unfed = @jar(from).hours_unfed }
  scoop = @jars[Int(from)].scoop(grams)
  @jars[Int(into)].batch.blend(scoop, from, @hour)
  @jars[Int(into)].high_mark = 0
  @ledger.write(@hour, from, :poured(into), scoop.paste)
}

// Grams are whole, and a jar that kept an odd one would be no twin, so those are discarded.
fn Kitchen.split(edit self, from: JarName, into: JarName) {
  claim is_booked(old self, self, lines_per_chore)
  claim lines_are_called_for(old self, :split(from, into), self)
  claim if succeeds { is_split(old self, self, from, into) }

  if from == into { fail Refusal.same_jar }
  if @weight(into) > 0 { fail Refusal.not_empty }
  if not @jar(from).can_split() { fail Refusal.too_little }

  odd_grams = @jar(from).batch.paste.odd_grams()
  half = @jar(from).batch.half()
  parent = Jar { ..@jar(from), batch: half, high_mark: 0, next_luck: @next_luck(from) }
  var twin = Jar { ..parent, batch: Batch {}, chart: @jar(into).chart }
  twin.batch.blend(half, from, @hour)
  @discarded.add(odd_grams)
  @ledger.write(@hour, from, :discarded, odd_grams)
  @ledger.write(@hour, from, :poured(into), half.paste)
  @jars[Int(from)] = parent
  @jars[Int(into)] = twin
}

// The dough proofs at the bakery, and the kitchen's clock doesn't wait for it.
fn Kitchen.bake(edit self, name: JarName, recipe: Recipe) {
  claim is_booked(old self, self, lines_per_chore)
  claim lines_are_called_for(old self, :bake(name, recipe), self)
  claim succeeds == (recipe.starter <= old @weight(name))
  claim if succeeds { @weight(name) == old @weight(name) - recipe.starter }
  claim if succeeds {
    every item: Ingredient {
      @loaves.last()?.paste.grams(item) == @baked.grams(item) - (old @baked).grams(item)
    }
  }

  if recipe.starter > @weight(name) { fail Refusal.too_little }
  bread = loaf.bake(@jar(name).batch, recipe, @next_luck(name), @loaves.size + 1, name, @hour)
  if edit @jars[Int(name)].next_luck is some(luck) { luck += 1 }
  scoop = @jars[Int(name)].scoop(recipe.starter)
  @drawn.add(recipe.fresh_paste())
  @baked.add(bread.paste)
  @ledger.write(@hour, name, :leavened(bread.number), scoop.paste)
  @ledger.write(@hour, name, :kneaded(bread.number), recipe.fresh_paste())
  @loaves.push(bread)

  // Without these steps, `is_booked` takes a long search.
  prove @ledger.last_number() == (old @ledger).last_number() + 2
  prove @ledger.continues(old @ledger)
}

fn Kitchen.pass_hour(edit self) {
  claim lines_are_called_for(old self, :pass_hour, self)

  // Each of the three jars may be due a feeding.
  claim is_booked(old self, self, 3 * lines_per_chore)

  @tend(:agnes)
  @tend(:boris)
  @tend(:clover)
  @hour += 1
}

// A routine feeding comes at the start of an hour, so a wait of whole days ends with ripe jars.
fn Kitchen.tend(edit self, name: JarName) {
  claim @weight(name) == weight_after(old self, :pass_hour, name)
  claim is_booked(old self, self, lines_per_chore)
  claim every line in @ledger.entries {
    (old @ledger.entries).has(line)
      or (line.jar == name and is_called_for(line, old self, :pass_hour))
  }

  claim every other: JarName {
    other == name or identical(@jar(other), (old self).jar(other))
  }

  claim every strain: Strain {
    if @hosts(name, strain) {
      (old self).hosts(name, strain) or brings(old self, :pass_hour, name, strain)
    }
  }

  claim every strain: Strain {
    if @hosts(name, strain) {
      @origin(name, strain) == origin_after(old self, :pass_hour, name, strain)
    }
  }

  if @jar(name).is_due() { @feed(name) }
  @jars[Int(name)].pass_hour()
}
