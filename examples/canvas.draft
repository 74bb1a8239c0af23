// A small drawing interface.
enum FillRule { "nonzero", "evenodd" }

record Pen {
  width: number = 1;
  color: string | null = "black";
  dash?: list<integer>;
}

interface Path {}

interface Canvas {
  fill(rule: FillRule = "nonzero");
  fill(path: Path, rule: FillRule = "nonzero");

  line(layer: integer, points: list<number>, pen: Pen = {});
  line(layer: string, path: Path, closed: boolean = true, label?: string);
}
