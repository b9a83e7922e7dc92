// The site that's being worked on, and what's known about it.
import ./rules/sample
import ./rules/survey { Survey }

pub var site = sample.museum()
pub live survey = Survey(@site)
