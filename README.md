# warpcheck

Finds the spring probes of a bed-of-nails fixture that will fail on warped boards.
