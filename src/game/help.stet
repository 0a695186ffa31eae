// `help`: the words that she knows.
part of game

const help_lines: List<Text> = [
  "north, east, south, west (n, e, s, w): trot that way.",
  "go PLACE: run to a place I know, as in \"go bakery\".",
  "look: take in this place again.",
  "sniff: put my nose down and read everybody's latest passing here.",
  "sniff THING: find out who has touched it, as in \"sniff bench\".",
  "sniff NAME: pick out every time that somebody I know came through here, or greet them if they "
    + "are here now.",
  "greet: learn the scent of somebody who is here. To pick one, \"greet violets\".",
  "follow NAME, or follow SMELL: take a trail one place on, as in \"follow soap horse\".",
  "follow (f): keep to the same trail. Off it, or out of the village, I look for my guard's.",
  "think (t): piece his morning together.",
  "hint: work out what to do next.",
  "wait: sit for a while.",
  "bark: bark, and listen for who is next door.",
  "quit: go home to my basket.",
]
