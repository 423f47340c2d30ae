# Off-Course Flight Cases

An HTTP service for an airport's noise office. It links residents' complaints to departures, tests
their tracks against agreed corridors, and takes apparent breaches through airline reply, air
traffic confirmation and panel review.
