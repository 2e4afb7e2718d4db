# letters

Gives every pixel of a letter a time from its pen paths, so that a handwriting lesson can reveal the strokes cleanly through loops and crossings.
