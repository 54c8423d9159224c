import ./helpers { plain_sock }
import ./point { point }

test "a sock runs from its cuff to its toe, with the heel on the outside of the bend" {
  sock = plain_sock()
  expect sock.part_at(point(9.5, 14)) is none
  expect sock.part_at(point(11, 14)) == some(:cuff)
  expect sock.part_at(point(20, 17.5)) == some(:leg)
  expect sock.part_at(point(20, 18.5)) is none
  expect sock.part_at(point(32, 12)) == some(:heel)
  expect sock.part_at(point(30, 20)) == some(:foot)
  expect sock.part_at(point(30, 27)) == some(:toe)
}

test "a heel holds more water than a toe, and wool more than silk" {
  expect plain_sock().drops_in(:heel) == 56 and plain_sock().drops_in(:toe) == 16
  expect plain_sock(fabric: :wool).drops_in(:leg) == 41
  expect plain_sock(fabric: :silk).drops_in(:leg) == 19
}

test "a darn and a bobble are about as thirsty as a heel" {
  parts: List<Part> = [:darn, :heel, :bobble, :cuff, :leg, :foot, :toe]
  expect parts.map(part => Int(plain_sock().drops_in(part))) == [60, 56, 54, 38, 32, 32, 16]
}
