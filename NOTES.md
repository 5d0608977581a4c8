# Notes

## Open questions about the spec
- **Does a group fold if the store lists the same fields in another order?** Today it does. "Straight across" is taken to mean "copied one to one", whatever the names and the order.
- **Is a list that's joined on purpose still "forced into a single slot"?** Today it is, and so it's flagged: the store can no longer tell the items apart.
- **Is a required field flagged when its optional group is left out altogether?** Today it is, since the spec says "every required store field".

## Rules that must always hold
1. Every required store field either traces back to a field of my record or a constant, or is flagged.
2. A repeating field that ends up in a single slot is flagged, however many operations it passes through.
3. A group folds into one band only when all of its fields are copied one to one.
4. Folding never hides a flag.
5. Both outlines are drawn in the order that I wrote them, and only a fold leaves a field out.
6. No operation box covers another box, a line or a band.
7. A mistake in my file is reported with its line, and nothing is drawn from that file.
