# Reviews

## 2027-01-08, at 7cd3a7b
I read the code, and played the built program by its replies alone:
- All 27 current cases give their exact output.
- A player who obeys `hint` from nine o'clock, and searches the village for whoever it asks for, caught
  the train on all of 3,000 seeds. In those and 1,500 later starts, no hinted step of a ride was refused.
- 1,500 whole random games had no panic, no stranger's name, and no denial of a scent just told of.
- 478 barks agreed with who was next door a minute before and a minute after, in other games of that seed.
- Extreme and bad seeds, CRLF, a last line with no newline and unreadable input all behave.

### Bugs
There are three, and none ends or spoils the game. Inputs are for `--seed 3`, one command to a line.

**1. Off his walk, `hint` advises what she then refuses, and gives no way on.** Type `north`, `south`,
`hint`, `follow his trail`, `hint`.
- It did: "I should follow his trail.", "I cast about, but I find no trail like that here.", and the same
  hint again. The coal yard, the churchyard and the dairy do likewise. She needn't have seen his trail at
  all: after `go dairy` the hint is "He sleeps at the cottages.", but a `greet` there turns it into this
  one. Then `think` names no place either, and twenty waits change nothing.
- Right: advice that can be carried out, such as where to pick his trail up. README.md says that `hint`
  tells "what to do next", and that obeying it "finds him after a random start to the morning". The owner
  called it a fault when "she refuses what she has just advised" (the ticket in 4b564eb). The tests'
  hint-only player gets past this by a `go cottages` that no hint gave.

**2. Some punctuation makes her deny a scent that she has just told of.** After `north`, which tells of
Albert and of "somebody of onions, flour and horse", type `follow flour/horse`, `follow flour-and-horse`,
`follow “Albert”` or `follow albert…`.
- It did: "I cast about, but I find no trail like that here." So does `sniff` with those, and with
  `flour&horse`, `‘Albert’` or `[albert]`.
- Right: follow or pick out that scent, as she does for `flour, horse` and `"Albert"`. NOTES.md says that
  she skips punctuation, and README.md that a name or a note means the same among it.

**3. A word after a friend's name can make `sniff` ignore the name.** After `north`, type
`sniff albert here` or `sniff albert on the ground`.
- It did: a bare `sniff`, with everybody's layers and their depths.
- Right: "Six naps old: Albert going west.", as for `sniff albert`. NOTES.md says that a learned name that
  comes first "means that person whatever follows". `wind` and a thing's word win over the name too, though
  there it may be the rule that should change.

### For the owner to decide
- **Should typing back the ride's hint work from off the ride?** After `go dairy`, `greet`, `sniff float`,
  `go school`, `sniff`, `go green`, it's "I should follow Maud from the school." But
  `follow Maud from the school` gets "No need. Maud is right here.", and takes no time, so both repeat for
  ever. Rule 17 only holds for a player who thinks to `go school` first.
- **Should `hint` say more once a lead has faded to one note?** Begin as above as far as `sniff`, and then
  `follow maud`, `follow`, 24 waits and `sniff`. The boots are from "a rumor of smoke", which is any of three
  people. At the bakery, `greet a rumor of smoke` learns Hetty, the hint doesn't change, and following the
  rumor gets "No need. Hetty is right here." Nothing says to try somebody else. My hint-only player went
  round like this on 34 of 300 starts at noon, and 118 of 300 at one. By three the carter fades likewise.
- **Should a few more plain words work?** Each of these keeps to the rules, but its answer reads as a fact
  about the village. `greet him` beside the porter gets "Nobody like that is here to be greeted." At the
  cottages, `follow the trail west` and `sniff again` find "no trail like that". Beside the baker,
  `follow the flour cart` says that she "is right here".

## 2027-01-08, at 9da36ea
The code is as it was for the review above, so I looked where that didn't, in the built program:
- On 1,000 seeds, a player who goes by the narration got all five pieces in time, each announced once.
  The ending gave the calls, the boots, the carter and the places that she had found.
- On 600 whole days, all 8,350 chases of a villager caught up, by two notes or by a bare `follow`.
- In 300 pairs of games, `look`, `think`, `hint`, `bark`, `help`, `sniff wind` and refused words, each
  typed twice, gave the same reply twice and changed no later one.
- Of 42,969 people heard after a bark, she named just those whom she had learned.
- On a terminal: Ctrl-C, Ctrl-D, half a line, pasted lines, arrow keys, a resize, and stopping and resuming.
  Off it: six idle minutes, a full disk, a closed input, a byte-order mark, a 300 MB line (a second), and
  the game piped into itself. None went wrong.

### Bugs
There are two more, and neither ends the game. Both are like bug 1, but in the hint about the carter, so
mending that one's input won't cover them. Both begin with `north`, five `follow`s and `sniff`.

**4. Off the carter's trail, `hint` advises following it, and she refuses.** On `--seed 3`, go on with
`south`, `hint`, `follow somebody of soap and horse`, `hint`.
- It did: "He never walks if he can ride. I must follow somebody of soap and horse until I catch up, and
  greet them.", "I cast about, but I find no trail like that here.", and the same hint again. From each
  village place on 100 seeds, that advice was refused 450 times in 1,000, 40 of them as "Only on the wind".
- Right: advice that can be carried out, such as to pick the trail up at the school. The reasons are those
  of bug 1. Here `think` does name the school.

**5. From about three o'clock, that hint gives notes that the trail has lost, even where it begins.** On
`--seed 6`, go on with 34 `wait`s, `hint`, `follow somebody of flour and horse`, `hint`.
- It did: "I must follow somebody of flour and horse", "I find no trail like that here", and the same hint
  again. Yet a `sniff` finds that very trail, as "a rumor of horse" that "sets off south". `follow horse`
  then goes after another carter, of soot and horse. It happened on 57 of 300 seeds.
- Right: she takes the trail that she has just advised, or else advises something that works. NOTES.md
  only has `think` keep to the old notes. This isn't the lead of one note above: she has both of them.

### For the owner to decide
- **Should a game be so easy to lose?** Nothing is saved, and nothing asks first. `q` is beside `w` on the
  keyboard, and `quit following him` and `to the exit` quit too, as NOTES.md says. Ctrl-C also loses the
  morning itself, since the seed is only printed at the end.
- **Should her own words for the boots fit them?** On `--seed 3`, type `north`, five `follow`s, `sniff`,
  `follow soap horse`, `follow`, `follow`, `greet cream`, `sniff float`, `go forge`, `greet iron`,
  `go school`, `follow maud`, `follow`, `sniff shoes`, `sniff`. She says "These are somebody's boots", but
  `follow somebody's boots` and `sniff somebody's boots` find "no trail like that", one step from the guard.
  It keeps to the rules, since `somebody` wins over `boots`, and she has learned Bram. `follow rubbery`
  finds nothing either.
- **Should a line with no verb of hers move her?** Any direction or place in it does, and spends the time:
  `is he at the school?` and `ask about the mill` run there, and `don't go north` goes north.
