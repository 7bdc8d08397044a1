# Notes

## Open questions
- SPEC.md doesn't say which travel time model to use. This one is a round planet of layers whose
  speeds are known and never fall with depth, with quakes and stations at the surface. So it has no
  liquid core and no shadow zone. Is that enough?
- SPEC.md doesn't define "useful steps per evaluation". Here it's the chain's steps, burn-in
  included, divided by every evaluation that was started, even one that was canceled early. One
  thread scores exactly 1.

## Rules that must always hold
1. For a given seed, I get exactly the chain that one thread produces, however many threads run and
   whichever finishes first.
2. A free worker takes the available branch with the highest estimated chance of being needed.
3. A result from a discarded branch never enters my samples or my acceptance counts.
4. Work on a branch that's been ruled out is canceled, and work that the chain needs never is, so
   every run finishes.
5. Every sample is a planet that could exist: each layer has some thickness, and there's room for a
   core.
6. The estimates are those of a true Metropolis chain, against the quickest path through the layers.
