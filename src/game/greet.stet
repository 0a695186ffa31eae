// `greet`: she learns the scent of somebody who is here, and only then their name.
part of game

fn Game.greet(edit self, meaning: Meaning) -> Reply {
  claim @has_spent((old self).minutes_to_greet(meaning), old self)
  claim @has_only_learned((old self).first_stranger_here(meaning), old self)
  claim if (old self).first_stranger_here(meaning) is some(who) { @known.knows(who) }

  meant = @present(meaning)
  anybody = meant.first() else return ["Nobody like that is here to be greeted."]
  who = meant.first_where(who => not @known.knows(who)) else anybody
  is_new = not @known.knows(who)
  @known.learn(who)
  hello = if is_new { company.introduction(@known, who) } else { company.reunion(@known, who) }
  coat = rubbings.on_coat(@world, @known, who).join(" ")
  @notice_rubbings(:coat(who), "{@known.call(who)}'s coat")
  [hello, coat] + @spend_sniffing()
}
