test "trails that begin alike are each spelled out whole" {
  var trails = Trails(), bytes = List<u8>()
  byte = u8(each(0, 65, 255))
  first = each(Trail.of(byte), trails.add(empty_trail, byte))
  one = trails.add(trails.add(first, 'B'), 'C')
  other = trails.add(first, 'D')
  trails.spell_backward(one, 3, edit bytes)
  trails.spell_backward(other, 2, edit bytes)
  expect bytes == ['C', 'B', byte, 'D', byte]
  expect Trail.of(byte).only_byte() == byte
}
