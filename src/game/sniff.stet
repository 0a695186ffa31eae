// `sniff`: she reads the ground, picks somebody out of it, or noses at a thing.
part of game

fn Game.sniff_ground(edit self) -> Reply {
  claim @has_spent(2, old self)

  found = layers.study(@world, @known, @place)
  var reply: Reply = ["I put my nose down and read."]
  reply.append(if found.is_empty() { ["Nobody has been through here."] } else { found })
  if @puzzle_over_break() is some(thought) { reply.push(thought) }
  reply + @spend_reading(nose.passings(@world, @place))
}

// Sniffing somebody who is here is how a dog greets them. Otherwise she looks for them underfoot.
fn Game.sniff_for(edit self, meaning: Meaning) -> Reply {
  claim @has_spent((old self).minutes_to_sniff_for(meaning), old self)
  claim @has_only_learned((old self).first_stranger_here(meaning), old self)

  if meaning is :places(places) {
    return if places.has(@place) { @sniff_ground() } else { ["I can only sniff where I am."] }
  }

  match @fit(meaning) {
    :in_person(_) => @greet(meaning)
    :on_the_ground(passings) => {
      reply = layers.pick_out(passings, @known, @world.now)
      reply + @spend_reading(passings)
    }
    :no_trail(answer) => [answer]
  }
}

fn Game.sniff_thing(edit self, thing: Thing) -> Reply {
  claim @has_spent((old self).minutes_for(:sniff_thing(thing), @place), old self)

  if not @world.things_at(@place).has(thing) { return ["I can't smell one of those here."] }
  reply = rubbings.on_thing(@world, @known, thing)
  @notice_rubbings(:thing(thing), thing.title)
  reply + @spend_sniffing()
}

fn Game.notice_rubbings(edit self, spot: Spot, holder: Str) {
  @clues.notice_rubbing(@world, spot)
  @rubbed_off.push(@recollection_of(spot, holder))
}

// Returns who came and went while her nose was busy.
fn Game.spend_sniffing(edit self) -> Reply {
  before = @world.people_at(@place)
  @spend(minutes_to_sniff)
  company.comings_and_goings(@known, before, @world.people_at(@place))
}

// After a sniff at the ground, she also remembers the passings as she found them.
fn Game.spend_reading(edit self, take passings: List<Passing>) -> Reply {
  meanwhile = @spend_sniffing()
  @just_read = passings
  meanwhile
}
