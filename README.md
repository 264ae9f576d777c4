# Ship and Shore Board

A discussion board that runs once aboard a research vessel and once ashore. See SPEC.md.
