@import "stet/look";

@palette { color: #a3272f; gray: warm; }

:root {
  --brass: #e2b657;
}
