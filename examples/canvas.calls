// The count selects an overload, or else the kind of one argument does.
Canvas.fill()
Canvas.fill(new Path)
Canvas.line(2.5, [0, "10"], {color: null, dash: [4, 2]})

// Only a missing value gets a default.
Canvas.line("top", new Path, false)
Canvas.line("top", new Path, undefined, 7)

// The first failure stops the call, so the bad pen is never looked at.
Canvas.line(1, [0, "ten"], "not a pen")
Canvas.line(1, undefined, {})

// No overload applies.
Canvas.fill(null)
Canvas.fill(new Path, "evenodd", 3)
