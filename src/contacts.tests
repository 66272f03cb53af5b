import ./dates { at }

test "a contact frees its place after exactly a week" {
  var contacts = Contacts.new()
  expect contacts.add(at("2027-03-05 09:00"), 2) == 1
  expect contacts.add(at("2027-03-06 09:00"), 2) == 2
  expect contacts.add(at("2027-03-08 09:00"), 2) is none
  expect contacts.add(at("2027-03-12 09:00") - 1us, 2) is none
  expect contacts.add(at("2027-03-12 09:00"), 2) == 3
}

test "setting the clock back doesn't make room" {
  var contacts = Contacts.new()
  expect contacts.add(at("2027-03-05 09:00"), 1) == 1
  expect contacts.add(at("2027-03-04 09:00"), 1) is none
}

test "a cap of zero allows nothing" {
  var contacts = Contacts.new()
  expect contacts.add(at("2027-03-05 09:00"), 0) is none
}
