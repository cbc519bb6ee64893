# singleflight
Merges concurrent requests for the same key into one piece of work, and gives each waiter exactly
one outcome.
