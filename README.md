# Five-Stage Pipeline Viewer

A command that runs an invented processor through five overlapping stages. SPEC.md says what it's for.
