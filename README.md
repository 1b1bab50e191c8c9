# following

Sets a follower's acceleration to keep a time gap behind a leader.
