@import "stet/look";

@palette { color: #9a4a16; gray: warm }

:root {
  --font-heading: "Iowan Old Style", Charter, Cambria, "Liberation Serif", Georgia, serif;
  --card-radius: 14px;
  --ground: light-dark(#f5efe3, #171310);
  --paper: light-dark(#fffdf8, #231d19);
  --short: light-dark(#b8330f, #ff9570);
  --enough: light-dark(#3c7345, #86c48d);
}

body { background: var(--ground); }
