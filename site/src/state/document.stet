// The plan that's open.
import ../rules/sample

pub var plan = sample.plan()
