import /src/dates { at }
import /src/messages { UnknownNotice }
import ./service { Service, restricted, warned }

test "a warning waits for room under the cap, and then goes before a reminder" {
  var service = Service {}
  service.policy.weekly_contact_cap = 1
  service.policy.warn_after_days = 2
  service.miss("mar")
  expect service.run_through("03-14", delivers_warnings: false)
    == [("03-01", :remind(1, "mar", 100_00)), ("03-08", :warn(2, "mar", 100_00, 15, 0))]
}

test "a warning that's never delivered is repeated, and never leads to a restriction" {
  var service = Service {}
  service.miss("mar")
  expect service.decide() == [:remind(1, "mar", 100_00)]
  service.report(:notice_delivered(1))
  log = service.run_through("12-31", delivers_warnings: false)
  expect log.all(((_, instruction)) => instruction is :remind(_, _, _) | :warn(_, _, _, _, _))
  expect log.last() is some((_, :warn(_, _, _, _, _)))
}

test "grace runs from delivery, and the restriction waits out Easter" {
  var service = warned()
  service.now = at("2027-03-08 09:00")
  service.report(:notice_delivered(1))
  expect service.run_through("03-20") == []
  service.report(:notice_delivered(1))  // A repeated receipt doesn't start it again.
  expect service.run_through("04-30") == [("03-29", :restrict("mar"))]
}

test "if two warnings arrive, the later one's grace is honored" {
  var service = warned()
  expect service.run_through("03-05", delivers_warnings: false)
    == [("03-05", :warn(2, "mar", 100_00, 15, 0))]
  service.report(:notice_delivered(2))
  service.now = at("2027-03-08 09:00")
  service.report(:notice_delivered(1))
  expect service.run_through("04-30") == [("03-29", :restrict("mar"))]
}

test "a new policy can lengthen a grace period, and can't shorten one" {
  (grace_days, expected) = each((1, "03-19"), (21, "03-25"))
  var service = warned()
  service.report(:notice_delivered(1))
  service.policy.grace_days = grace_days
  expect service.run_through("03-31") == [(expected, :restrict("mar"))]
}

test "a receipt that's dated before its warning takes nothing off the grace" {
  var service = warned()
  service.now = at("2027-01-01 09:00")
  service.report(:notice_delivered(1))
  expect service.run_through("03-31") == [("03-19", :restrict("mar"))]
}

test "a receipt for a notice that wasn't sent is refused" {
  var service = warned()
  expect service.report(:notice_delivered(2)) fails UnknownNotice { notice: 2 }
}

test "a line is restricted only by day, and restored at any time" {
  var service = warned()
  service.report(:notice_delivered(1))
  service.now = at("2027-03-19 08:59")
  expect service.decide() == []
  service.now = at("2027-03-19 19:59")
  expect service.decide() == [:restrict("mar")]
  service.now = at("2027-03-21 03:00")
  service.pay("mar", 100_00)
  expect service.decide() == [:restore, :stop_collection("mar")]
}

test "paying all but the tolerated amount restores the line" {
  var service = restricted()
  service.pay("mar", 94_99)
  expect service.decide() == []
  service.pay("mar", 1)
  expect service.decide() == [:restore]
}

test "a dispute restores the line, and losing it takes a new warning and a new grace" {
  var service = restricted()
  service.report(:dispute_opened("mar", "all", 100_00))
  expect service.run_through("04-05") == [("03-19", :restore)]
  service.report(:dispute_closed("mar", "all", 0))
  expect service.decide() == [:warn(2, "mar", 100_00, 15, 0)]
  service.report(:notice_delivered(2))
  expect service.run_through("04-30") == [("04-23", :restrict("mar"))]
}

test "only the undisputed part of an invoice has to be paid to restore the line" {
  var service = restricted()
  service.report(:dispute_opened("mar", "roaming", 30_00))
  expect service.decide() == []
  service.pay("mar", 70_00)
  expect service.run_through("06-30") == [("03-19", :restore)]
}

test "a line isn't kept restricted over an invoice whose grace hasn't ended" {
  var service = restricted()
  service.miss("apr")
  expect service.decide() == [:warn(2, "apr", 100_00, 15, 0)]
  service.report(:notice_delivered(2))
  service.pay("mar", 100_00)
  expect service.run_through("04-30")
    == [("03-19", :restore), ("03-19", :stop_collection("mar")), ("04-08", :restrict("apr"))]
}
