# Lapsing Subscription Steward
A library for a Go billing service, which decides how to handle a phone plan after a missed payment.
