// Five squares meet at a corner if they do when it's seen from its innermost square, facing out
// into the next round. Every other view of the corner is a few steps before that one.
part of heading

spec fn faces_out(heading: Heading) -> Bool {
  neighbor(heading.square.kind(), heading.side) is :child(_)
}

proof fn soon_faces_out(heading: Heading) {
  claim faces_out(heading)
    or faces_out(heading.around())
    or faces_out(heading.around().around())
    or faces_out(heading.around().around().around())
    or faces_out(heading.around().around().around().around())
}

proof fn check_corner(heading: Heading) {
  claim if faces_out(heading) or has_five_squares(heading.around()) { has_five_squares(heading) }

  if faces_out(heading) { five_from_inside(heading) }
  if has_five_squares(heading.around()) { five_from_one_step_back(heading) }
}

proof fn five_from_inside(heading: Heading) {
  require faces_out(heading)
  claim has_five_squares(heading)

  rounds_are_rings(heading.square)
  b = heading.around()
  c = b.around()
  d = c.around()
  prove depth(b.square) == depth(heading.square) + 1
  prove depth(c.square) == depth(heading.square) + 1
  prove depth(d.square) == depth(heading.square) + 1
}

proof fn five_from_one_step_back(heading: Heading) {
  require has_five_squares(heading.around())
  claim has_five_squares(heading)

  steps_can_be_retraced(heading)
  steps_can_be_retraced(heading.around().around().around().around().around())
}
