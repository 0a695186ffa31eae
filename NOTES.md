# Notes

## Open questions
None.

## Rules that must always hold
1. Every scent comes from a real visit, contact or breeze.
2. Without a new source, a smell never grows stronger.
3. The narration names a person only after the dog has learned that person's scent.
4. She learns a scent only from its owner, in person.
5. The guard can always be found by nose, in time for the afternoon train.
6. He can't be found by blundering about: it takes the trail of somebody whose scent she has learned.
7. Every command and short form that `help` offers does what `help` says.
8. She never denies a person's scent that she has just told of, on the ground, the wind, a thing or a coat.
9. She never puts a scent on top when a later one lies over it.
10. Typing back `hint`'s advice to follow his trail, or to sniff at the place where she is, does just what
    `follow albert` or `sniff` does.
11. No word that the player types gets her to name a stranger, or to follow one to anywhere new in the
    country.
12. Neither `think` nor `hint` tells of the lift or the boots as the way that he left a place before a
    reply has told the player so.
13. She has a piece just when her replies have shown all its evidence, and announces it exactly once.
14. She never finds him without the lift and boots pieces.
15. Every morning can be won in time with all five pieces, and also by only obeying `hint`.
16. When she barks and listens, she hears just those in the village who are one step away at that minute,
    each from the right direction.
17. With the lift piece, a player who asks for a hint before every step, and does just what it says,
    reaches the end of the ride.
18. At any hour, she never denies a trail that `hint` has just advised following from where she is.

## Other rules
- She knows her guard's scent from the start, and nobody else's.
- A place's own smell, such as the bakery's bread, is scenery. It never changes or travels, and is no
  trail. Only people's scents are simulated.
- The day begins at five with no scent anywhere, but for each person's own on their coat.
- Those who leave home on the stroke of five leave no prints there.
- Somebody who has touched a thing stays "rubbed straight on" all day, whoever brings their scent to it
  afterwards.
- The game runs from nine until dusk at six, when the villagers find the guard without her. Finding him
  at one o'clock or later misses the train. A move that dusk cuts short still arrives, and can still
  find him.
- A move takes 3 minutes in the village and 10 in the country, a sniff or a greeting 2, and a wait 10.
  Other commands, and any that she refuses, take none. Sniffing the wind takes none either.
- She can follow a stranger's trail within the village, but not out of it. Once she has been to a
  place in the country, she can go back without a trail.
- She works out the lift or the boots only by a bare `sniff` where the guard's prints stop, or by trying
  to follow him there. After any other `follow`, `hint` still advises a proper sniff.
- Following takes a person's freshest prints. But once she has the lift piece, following the carter
  keeps to that ride, in the places that it went through.
- A bare `follow` means whoever she has just followed. It means the guard again after any other move,
  or once she is out of the village.
- His morning is in five pieces, in this order. She gets one once she has all its evidence, in any
  order, and keeps it.
  - The walk: she has arrived at all six places of his walk, from the cottages to where his prints stop.
    Running through doesn't count.
  - His two calls, in his order: she has smelled him rubbed straight on that friend's coat, and on that
    place's own thing.
  - The lift: she has worked it out, learned the carter and sniffed their vehicle.
  - The boots: she has worked them out, learned their owner and sniffed the shoes.
- The reply that completes a piece gains a line, with her count so far. Several come in the order
  above, and only the clock, the train and an ending come after them.
- Without the lift piece she goes nowhere new outside the village, and without the boots piece she
  doesn't enter his hollow. She only says "Not yet." where a friend's trail would otherwise take her.
- `think` gives the retelling, whom she has by heart, her pieces, and then the question of the first
  missing piece, or "I have it all.", with the time left. It gives no advice.
- `hint` gives just her advice, about the furthest point of his morning that she has reached. Once she
  has learned the carter or the boots' owner, it sends her to the vehicle or the shoes until she has
  that piece.
- Until she has been where his prints stop, `hint` only says "I should follow his trail." where they are.
  Elsewhere it sends her to the furthest place of his walk at which she has arrived. If there's none, it
  says "He sleeps at the cottages."
- Until she has the lift piece, `hint` only advises following or finding the carter where the carter is
  or has prints. Elsewhere it sends her to where the ride began, to pick up the trail.
- Where `hint` advises following the carter from a place, it names the one where she is if that's in the
  village and the ride went through it. Anywhere else it names the place where the ride began.
- A hint that names another place means going there first. From anywhere else, `follow Maud from the
  school` only means `follow Maud`.
- A lead that has faded to one note when she finds it may fit three people, and `hint` doesn't say which.
- When she finds him, the ending counts her pieces, and she only knows his morning already with all five.
- `think` puts a hole between two of his deeds just if he left a place between them that she can't tell
  of. There's none before the first deed or after the last.
- `think` tells of the lift and the boots by the notes that they had when she worked them out.
- A line has to begin with its verb, even if it's her own advice. So `I should follow his trail` puzzles
  her, and `have a proper sniff at the school` means `go school`.
- In any line, every punctuation mark counts as a space, but for apostrophes and a leading `?`, which
  means `help`. That's all of ASCII's marks, such as `+`, and whatever Unicode calls punctuation. Other
  symbols, such as emoji, are part of a word.
- After `sniff`, a word for a thing, the wind or the ground wins over a name, wherever it is in the line.
- After `sniff`, `follow` or `greet`, she skips words that mean nothing to her. If the first that's left
  is a name or job that she has learned, it means that person whatever follows. Otherwise all the notes
  that were typed have to fit.
- Somebody she has learned fits all three of their notes, however faded. A stranger fits only the notes
  that are left. But once she has worked out the lift, the carter's prints also fit the notes that she
  then told of, everywhere and however faded. She still describes them by the notes that are left.
- After `sniff` or `follow`, the words below count only if she understands no other word after that
  verb. If there are several, the first in this list wins.
  - `boots` and `rubbery` fit prints that are all rubbery, and nothing else. Following them out takes
    their owner's scent. In a line with either, a word for a stranger counts for nothing, even after
    `greet`.
  - `him` and `his` mean the guard.
  - After `sniff` only, the word for the place where she is means a bare `sniff`.
  - After `sniff` only, any other place's word gets "I can only sniff where I am.", and takes no time.
- If several people fit the player's words, she greets a stranger first, and follows whoever is here
  or else passed last.
- She recognizes a learned scent however few of its notes are left.
- `exit` by itself quits. With any word after it, even "the", it means `go`. `quit` and `q` quit whatever
  follows them. `to the exit` quits too, since she skips "to" and "the", and no word comes after `exit`.
- An `s` by itself is south, but the ending of a word like "Albert's" is no direction.
- If the words after `sniff` or `follow` fit nobody who is here and nothing on the ground, she tries
  these in turn. That takes no time, and doesn't move her or change which trail a bare `follow` means.
  - What she has told of on things and coats since she last moved: "No trail here, but it was on the
    sacks: Albert." The latest reply with a fit wins, and then its first fit. The scent is fitted and
    named as she told of it, even if it has faded or she has learned it since.
  - The scents that `sniff wind` would tell of. She says that the first which fits is only on the wind.
- Words fit a scent on the wind as on the ground: by its notes, by a name or job that she has learned,
  or by a word for a stranger. If nothing fits, she finds no trail like that.
- A note that fades from the ground during a sniff still fits the trail that she told of, until more
  time passes, unless the words fit another trail as it is now.
- Besides each person's latest passing, a bare `sniff` gives any older one that leaves the village or is
  as old as the guard's.
- Scents that `sniff` picks out of the ground have an age and no depth. Only a bare `sniff` and the
  description of a place give depths.
- What has run together is told by up to three notes, loudest first: "mostly cinnamon, with flour and
  smoke". Only the first gets an amount.
- A stranger's name or job, if the player guesses it, gets the same answer as a meaningless word, even
  with that stranger on the wind.
- In the ending, and when she hears them after a bark, a person whom she hasn't learned is just
  "somebody".
- She only listens after a bark in the village, with nobody beside her. The reply is one paragraph, with
  a sentence for each person one step away: the direction, what she calls them and their noise. They come
  north, east, south, west, and within a place in the order of its description. The wind makes no
  difference. With nobody one step away, three dogs answer.
- The wind changes at most every hour and a half. It carries people's scent from the air of one place
  to the next, and never into or out of the hollow where the guard is.
- Somebody who has just walked off upwind isn't on the wind until the air that they left behind has
  thinned. Their prints already say where they went.
- The dog leaves no scent, and changes nothing that the villagers do.
- Nothing is saved. The end of the input ends the game, and a prompt is only shown on a terminal.
