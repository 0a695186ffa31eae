# Reviews

## 2027-01-08, at 7cd3a7b
I read the code, and played the built program by its replies alone:
- All 27 current cases give their exact output.
- A player who obeys `hint` from nine o'clock, and searches the village for whoever it asks for, caught
  the train on all of 3,000 seeds. In those and 1,500 later starts, no hinted step of a ride was refused.
- 1,500 whole random games had no panic, no stranger's name, and no denial of a scent just told of.
- 478 barks agreed with who was next door a minute before and a minute after, in other games of that seed.
- Extreme and bad seeds, CRLF, a last line with no newline and unreadable input all behave.

### Bugs
There are three, and none ends or spoils the game. Inputs are for `--seed 3`, one command to a line.

**1. Off his walk, `hint` advises what she then refuses, and gives no way on.** Type `north`, `south`,
`hint`, `follow his trail`, `hint`.
- It did: "I should follow his trail.", "I cast about, but I find no trail like that here.", and the same
  hint again. The coal yard, the churchyard and the dairy do likewise. She needn't have seen his trail at
  all: after `go dairy` the hint is "He sleeps at the cottages.", but a `greet` there turns it into this
  one. Then `think` names no place either, and twenty waits change nothing.
- Right: advice that can be carried out, such as where to pick his trail up. README.md says that `hint`
  tells "what to do next", and that obeying it "finds him after a random start to the morning". The owner
  called it a fault when "she refuses what she has just advised" (the ticket in 4b564eb). The tests'
  hint-only player gets past this by a `go cottages` that no hint gave.

**2. Some punctuation makes her deny a scent that she has just told of.** After `north`, which tells of
Albert and of "somebody of onions, flour and horse", type `follow flour/horse`, `follow flour-and-horse`,
`follow “Albert”` or `follow albert…`.
- It did: "I cast about, but I find no trail like that here." So does `sniff` with those, and with
  `flour&horse`, `‘Albert’` or `[albert]`.
- Right: follow or pick out that scent, as she does for `flour, horse` and `"Albert"`. NOTES.md says that
  she skips punctuation, and README.md that a name or a note means the same among it.

**3. A word after a friend's name can make `sniff` ignore the name.** After `north`, type
`sniff albert here` or `sniff albert on the ground`.
- It did: a bare `sniff`, with everybody's layers and their depths.
- Right: "Six naps old: Albert going west.", as for `sniff albert`. NOTES.md says that a learned name that
  comes first "means that person whatever follows". `wind` and a thing's word win over the name too, though
  there it may be the rule that should change.

### For the owner to decide
- **Should typing back the ride's hint work from off the ride?** After `go dairy`, `greet`, `sniff float`,
  `go school`, `sniff`, `go green`, it's "I should follow Maud from the school." But
  `follow Maud from the school` gets "No need. Maud is right here.", and takes no time, so both repeat for
  ever. Rule 17 only holds for a player who thinks to `go school` first.
- **Should `hint` say more once a lead has faded to one note?** Begin as above as far as `sniff`, and then
  `follow maud`, `follow`, 24 waits and `sniff`. The boots are from "a rumor of smoke", which is any of three
  people. At the bakery, `greet a rumor of smoke` learns Hetty, the hint doesn't change, and following the
  rumor gets "No need. Hetty is right here." Nothing says to try somebody else. My hint-only player went
  round like this on 34 of 300 starts at noon, and 118 of 300 at one. By three the carter fades likewise.
- **Should a few more plain words work?** Each of these keeps to the rules, but its answer reads as a fact
  about the village. `greet him` beside the porter gets "Nobody like that is here to be greeted." At the
  cottages, `follow the trail west` and `sniff again` find "no trail like that". Beside the baker,
  `follow the flour cart` says that she "is right here".
