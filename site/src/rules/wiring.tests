// Pip's terminals are at C1 and J2. This gives the route that's laid, and where it has to end.
fn restored_for_pip(saved_route: Str) -> (Text, Text) {
  laid = Wiring(:pip, saved_route).laid
  (routing.route_of(laid), laid.finish.name())
}

test restored_for_pip {
  ""            => ("C1", "J2")
  "C1 D2"       => ("C1 D2", "J2")
  "J2 J3"       => ("J2 J3", "C1")
  "A1 A2"       => ("C1 B1 A1 A2", "J2")
  "C1 J2 J3"    => ("C1", "J2")
  "C1 D2 D1 C2" => ("C1", "J2")
}
