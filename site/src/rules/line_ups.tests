import ./model
import ./roster_text

fn listed(list: Str) -> List<Text> {
  LineUps(roster_text.parse(list).people).all.map(line_up => line_up.together.join(""))
}

test "fewer blocs come first, and then the switches' order" {
  expect listed("a,Z\nb,Y\nc,X\nd,W\ne,w\nf,x\ng,y\nh,z").join(" ")
    == " Z Y X W ZY ZX ZW YX YW XW ZYX ZYW ZXW YXW ZYXW"
}

test "with no colleagues there's one line-up" {
  expect listed("a,Acme\nb\nc\nd,Independent\ne,Independent") == [""]
}

type People = Int where 1 <= it <= 14

test "the line-ups are the model's, and each has the vote that its switches give" (
  seed: u64,
  size: People,
) {
  group = model.draw_group(seed, size).with_whole_votes(each(false, true))
  line_ups = LineUps(group.people)
  expect line_ups.all.map(line_up => line_up.together) == group.line_ups()
  weighed = line_ups.weigh(group.rules.weighting())
  for at, line_up in line_ups.all {
    expect weighed.game(at, group.rules)
      == assembly.convene(group.people, group.rules, line_up.together).game
  }
}
