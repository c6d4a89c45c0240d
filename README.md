# restitch

Cleans up the stitch stream of an embroidered crest. It reads a file or standard input, with one
move on each line: `stitch X Y`, `jump X Y`, `color NAME` or `cut`.
