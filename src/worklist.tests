test "small nodes go before a hub, and nodes of about the same size take turns" {
  var waiting = Worklist([1000, 5, 0, 100])
  waiting.add(1)
  expect waiting.next() == 1
  waiting.add(1)
  expect waiting.next() == 2 and waiting.next() == 1 and waiting.next() == 3
  waiting.add(2)
  expect waiting.next() == 2 and waiting.next() == 0 and waiting.next() is none
}
