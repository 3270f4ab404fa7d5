@import "stet/look";

@palette { color: #f2b441; gray: cool }

:root {
  --ink: #22262e;
  --night: #14222a;
  --panel: #1d303a;
  --cream: #f8eed8;
  --amber: #f2b441;
  --hot: #e8432e;
  --go: #4fdc8c;
  --font-heading: Georgia, "Liberation Serif", serif;
}

body { background: var(--night); color: var(--cream); }
