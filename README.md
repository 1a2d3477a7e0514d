# repeats

Parses routines like `3x(4x(30s on / 15s off), 2m rest)`, and finds the step at any position or time without expanding the repeats.
