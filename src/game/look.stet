// `look`, and what she says on coming to a place.
part of game

fn Game.describe_place(self) -> Reply {
  var reply: Reply = [@place.title.upper_ascii(), scenery.backdrop(@place)]
  if @has_found_him() { return reply }
  ground = layers.glance(@world, @known, @place)
  if not ground.is_empty() { reply.push(ground.join(" ")) }
  reply.push(wind.describe(@world, @known, @place))
  for who in @world.people_at(@place) { reply.push(company.presence(@known, who)) }
  things = @world.things_at(@place).map(thing => "{thing.title}")
  if not things.is_empty() { reply.push("Worth a sniff: {wording.joined(things)}.") }
  reply.push(scenery.ways_out(@place, @familiar))
  reply
}
