// Finds the stable pairings of mentors with learners, and helps to choose among them.

pub module
