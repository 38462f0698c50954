# Failover Timer Tuner

Fits each route's post-dial delays from call records, and chooses the failover timers that minimise the expected time to set up a call.
