// `sniff`: she reads the ground, picks somebody out of it, or noses at a thing.
part of game

fn Game.sniff_ground(edit self) -> Reply {
  claim @has_spent(2, old self)

  found = layers.study(@world, @known, @place)
  var reply: Reply = ["I put my nose down and read."]
  reply.append(if found.is_empty() { ["Nobody has been through here."] } else { found })
  if @puzzle_over_break() is some(thought) { reply.push(thought) }
  reply + @spend_sniffing(nose.passings(@world, @place))
}

// Sniffing somebody who is here is how a dog greets them. Otherwise she looks for them underfoot.
fn Game.sniff_for(edit self, subject: Subject) -> Reply {
  claim if subject != :unsaid {
    @has_spent((old self).minutes_for(:sniff(subject), @place), old self)
      and @has_only_learned((old self).stranger_met_by(:sniff(subject)), old self)
  }

  if @known.understand(subject) is :places(places) {
    return if places.has(@place) { @sniff_ground() } else { ["I can only sniff where I am."] }
  }

  if not @present(subject).is_empty() { return @greet(subject) }
  found = @underfoot(subject)
  if found.is_empty() { return [@cast_about(subject)] }
  reply = layers.pick_out(found, @known, @world.now)
  reply + @spend_sniffing(found)
}

fn Game.sniff_thing(edit self, thing: Thing) -> Reply {
  claim @has_spent((old self).minutes_for(:sniff_thing(thing), @place), old self)

  if not @world.things_at(@place).has(thing) { return ["I can't smell one of those here."] }
  reply = rubbings.on_thing(@world, @known, thing)
  @notice_rubbings(:thing(thing), thing.title)
  reply + @spend_sniffing()
}

fn Game.notice_rubbings(edit self, spot: Spot, holder: Str) {
  @clues.notice_rubbing(@world, spot)
  @rubbed_off.push(Recollection(@world, @known, spot, holder))
}

// Returns who came and went while her nose was busy.
fn Game.spend_sniffing(edit self, take passings_read: List<Passing> = []) -> Reply {
  before = @world.people_at(@place)
  @spend(minutes_to_sniff)
  @just_read = passings_read
  company.comings_and_goings(@known, before, @world.people_at(@place))
}
