// Decides how to handle a phone plan after a missed payment.
