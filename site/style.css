@import "stet/look";
@import "./styles/layout.css";
@import "./styles/panels.css";
@import "./styles/paper.css";
@import "./styles/table.css";

@palette { color: #35b8d8; gray: cool }

:root {
  --font-size: 14px;
  --beam: light-dark(#d92d3a, #ff4757);
  --path-a: light-dark(#a85f00, #ffc247);
  --path-b: light-dark(#007c9e, #4fe0ff);
}

.side-a { --side: var(--path-a) }
.side-b { --side: var(--path-b) }
