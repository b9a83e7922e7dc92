// Which dialog is open, and what it was opened for.

pub type Job =
  | rename(section: Text)
  | add_page(path: Text)
  | combine(pages: List<Text>)
  | retire(pages: List<Text>)
  | mend(dead_ends: List<Text>)
  | forward(path: Text)
  | remove_forwards(paths: List<Text>)
  | print
  | out_of_print(paths: List<Text>)

pub var current: Job? = none

pub fn open(take job: Job) { @current = job }

pub fn close() { @current = none }
