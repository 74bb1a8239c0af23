Canvas.fill()
  1.    count is 0
  2.    select overload 1, fill(rule: FillRule = "nonzero")
  6.1.  rule = "nonzero" (default)
  6.2.  call overload 1

Canvas.fill(new Path)
  1.    count is 1
  3.2.  select overload 2, fill(path: Path, rule: FillRule = "nonzero")
  7.1.  path = new Path
  7.2.  rule = "nonzero" (default)
  7.3.  call overload 2

Canvas.line(2.5, [0, "10"], {color: null, dash: [4, 2]})
  1.    count is 3
  3.1.  select overload 1, line(layer: integer, points: list<number>, pen: Pen = {})
  6.1.  layer = 2
  6.2.  points = [0, 10]
  6.3.  pen = {width: 1, color: null, dash: [4, 2]}
  6.4.  call overload 1

Canvas.line("top", new Path, false)
  1.    count is 3
  3.2.  select overload 2, line(layer: string, path: Path, closed: boolean = true, label?: string)
  7.1.  layer = "top"
  7.2.  path = new Path
  7.3.  closed = false
  7.4.  label is missing
  7.5.  call overload 2

Canvas.line("top", new Path, undefined, 7)
  1.    count is 4
  4.    select overload 2, line(layer: string, path: Path, closed: boolean = true, label?: string)
  7.1.  layer = "top"
  7.2.  path = new Path
  7.3.  closed = true (default)
  7.4.  label = "7"
  7.5.  call overload 2

Canvas.line(1, [0, "ten"], "not a pen")
  1.    count is 3
  3.1.  select overload 1, line(layer: integer, points: list<number>, pen: Pen = {})
  6.1.  layer = 1
  6.2.  TypeError: points[1]: "ten" doesn't spell a number (step 3 of converting to number)

Canvas.line(1, undefined, {})
  1.    count is 3
  3.1.  select overload 1, line(layer: integer, points: list<number>, pen: Pen = {})
  6.1.  layer = 1
  6.2.  TypeError: points: a required value is missing

Canvas.fill(null)
  1.    count is 1
  3.4.  TypeError: no overload applies when argument 1 is null

Canvas.fill(new Path, "evenodd", 3)
  1.    count is 3
  5.    TypeError: no overload takes 3 arguments
