# pairings

A Stet package that finds the stable pairings of mentors with learners, and helps to choose among
them.
