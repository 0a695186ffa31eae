# Notes

## Open questions
None.

## Rules that must always hold
1. Every scent comes from a real visit, contact or breeze.
2. Without a new source, a smell never grows stronger.
3. The narration names a person only after the dog has learned that person's scent.
4. She learns a scent only from its owner, in person.
5. The guard can always be found by nose, in time for the afternoon train.
6. He can't be found by blundering about: it takes the trail of somebody whose scent she has learned.
7. Every command and short form that `help` offers does what `help` says.
8. She never denies a person's scent that she has just told of, on the ground, the wind, a thing or a coat.
9. She never puts a scent on top when a later one lies over it.
10. Typing back `hint`'s advice to follow his trail, or to sniff at the place where she is, does just what
    `follow albert` or `sniff` does.
11. No word that the player types gets her to name a stranger, or to follow one to anywhere new in the
    country.
12. Neither `think` nor `hint` tells of the lift or the boots as the way that he left a place before a
    reply has told the player so.
13. She has a piece just when her replies have shown all its evidence, and announces it exactly once.
14. She never finds him without the lift and boots pieces.
15. Every morning can be won in time with all five pieces, and also by only obeying `hint`.
16. When she barks and listens, she hears just those in the village who are one step away at that minute,
    each from the right direction.
17. With the lift piece, a player who asks for a hint before every step, and does just what it says,
    reaches the end of the ride.
18. At any hour, she never denies a trail that `hint` has just advised following from where she is.

## Other rules
These are the ones that neither SPEC.md nor README.md gives.

### Scents
- Only people's scents are simulated. A place's own smell, such as the bakery's bread, never changes or
  travels, and is no trail. The dog leaves no scent, and changes nothing that the villagers do.
- The day begins at five with no scent anywhere, but for each person's own on their coat. Those who
  leave home on the stroke of five leave no prints there.
- Somebody who has touched a thing stays "rubbed straight on" all day, whoever brings their scent to it
  afterwards.
- The wind carries people's scent from the air of one place to the next. Somebody who has just walked
  off upwind isn't on it until the air that they left behind has thinned.

### What the player types
- A line has to begin with its verb, even if it's her own advice. So `I should follow his trail` puzzles
  her, and `have a proper sniff at the school` means `go school`.
- Every punctuation mark counts as a space, but for apostrophes and a leading `?`, which means `help`.
  That's all of ASCII's marks, such as `+`, and whatever Unicode calls punctuation. Other symbols, such
  as emoji, are part of a word. The `s` that ends a word like "Albert's" is no direction.
- `exit` quits if no word comes after it, as in `to the exit`. With any word after it, even "the", it
  means `go`. `quit` and `q` quit whatever follows them.
- The end of the input ends the game, and a prompt is only shown on a terminal.
- After `sniff`, `follow` or `greet`, she skips words that mean nothing to her. A stranger's name or job
  is one of those, even with that stranger on the wind. Of the rest, the first kind in this list wins.
  1. After `sniff` only, a word for a thing, the wind or the ground.
  2. A name or job that she has learned, a note, or a word for a stranger. If the first of these is a
     name or job, it means that person. Otherwise all the notes that were typed have to fit.
  3. `boots` or `rubbery`. In a line with either, a word for a stranger counts for nothing, so
     `greet somebody's boots` greets nobody.
  4. `him` or `his`, which mean the guard.
  5. After `sniff` only, the word for the place where she is, which means a bare `sniff`.
  6. After `sniff` only, any other place's word, which gets "I can only sniff where I am."

### What the words fit
- Somebody she has learned fits their name, their job and all three of their notes, however faded. A
  stranger fits a word for a stranger, and only the notes that are left. But once she has worked out the
  lift, the carter's prints everywhere also fit the notes that she then told of, though she still
  describes them by those that are left. `boots` and `rubbery` fit prints that are all rubbery, and
  nothing else, and following those out takes their owner's scent.
- `greet` only tries who is here. `sniff` and `follow` try these in turn, and if nothing fits, she finds
  no trail like that. An answer from the last two takes no time, and changes nothing.
  1. Who is here. Of several who fit, she greets a stranger first.
  2. The ground. Of several who fit, she follows whoever passed last. If no trail fits as it is now, a
     note that faded during her last sniff still fits the trail that she told of, until more time passes.
  3. What she has told of on things and coats since she last moved: "No trail here, but it was on the
     sacks: Albert." The latest reply with a fit wins, and then its first fit. The scent is fitted and
     named as she told of it, even if it has faded or she has learned it since.
  4. The scents that `sniff wind` would tell of. She says that the first which fits is only on the wind,
     and which way it comes from.

### Sniffing, following and barking
- Besides each person's latest passing, a bare `sniff` gives any older one that leaves the village or is
  as old as the guard's. Only it and the description of a place give depths. Scents that `sniff` picks
  out of the ground just have an age.
- What has run together is told by up to three notes, loudest first: "mostly cinnamon, with flour and
  smoke". Only the first gets an amount.
- Following takes a person's freshest prints. But once she has the lift piece, following the carter
  keeps to that ride, in the places that it went through.
- A bare `follow` means whoever she has just followed. It means the guard again after any other move,
  or once she is out of the village. It doesn't try things, coats or the wind, so it finds no trail of
  Albert when he's only on a coat.
- When she listens after a bark, the reply is one paragraph, with a sentence for each person whom she
  hears: the direction, what she calls them and their noise. They come north, east, south, west, and
  within a place in the order of its description, whatever the wind. If there's nobody, three dogs answer.
- When she hears them after a bark, and in the ending, a person whom she hasn't learned is just
  "somebody".

### His morning
- She works out the lift or the boots only by a bare `sniff` where the guard's prints stop, or by trying
  to follow him there.
- She gets a piece once she has all its evidence, in any order. The reply that completes it gains a
  line, with her count so far. Several come in the order below, and only the clock, the train and an
  ending come after them.
  - The walk: she has arrived at all six places of his walk, from the cottages to where his prints stop.
    Running through doesn't count.
  - His two calls, in his order: she has smelled him rubbed straight on that friend's coat, and on that
    place's own thing.
  - The lift: she has worked it out, learned the carter and sniffed their vehicle.
  - The boots: she has worked them out, learned their owner and sniffed the shoes.
- For want of a piece, she only says "Not yet." where a friend's trail would otherwise take her.
- `think` gives the retelling, whom she has by heart, her pieces, and then the question of the first
  missing piece, or "I have it all.", with the time left. It gives no advice. The retelling has a hole
  between two of his deeds just if he left a place between them that she can't tell of, and none before
  the first deed or after the last. It tells of the lift and the boots by the notes that they had when
  she worked them out.
- `hint` gives just her advice, about the furthest of these stages that she has reached. Typing the
  advice back doesn't go to the place first: `follow Maud from the school` only means `follow Maud`.
  - His walk. Where he has prints, it says "I should follow his trail." Elsewhere it sends her to the
    furthest place of his walk at which she has arrived, or if there's none, says "He sleeps at the
    cottages."
  - A place where his prints stop. It advises a proper sniff there, until she works out how he left.
  - The lift. Where the carter is or has prints, it advises following them, or once she has learned
    them, finding them and sniffing their vehicle. Elsewhere it sends her to where the ride began, to
    pick up the trail.
  - The ride, once she has the lift piece. It advises following the carter from where she is, if that's
    in the village and the ride went through it, and otherwise from where the ride began.
  - The boots. It sends her to greet their owner, then to the shoes, and with that piece, after the boots.
- A move that dusk cuts short still arrives, and can still find him.
- In the ending, she only knows his morning already if she has all five pieces.
