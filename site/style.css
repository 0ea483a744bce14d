@import "stet/look";

@palette { color: #0b6b80 }

:root {
  --font-size: 14px;
  --spacing: 3.5px;
  --font-sans: Inter, "Segoe UI", "Helvetica Neue", Arial, sans-serif;
  --font-heading: var(--font-sans);
  --good: light-dark(#13734a, #62d39c);
  --bad: light-dark(#b92d26, #ff8d82);
  --capping: light-dark(#925a00, #f2bd5c);
}

/* Each substance keeps its color wherever it's shown. */
.tint-oxygen { --tint: light-dark(#0a86c7, #4db8f0) }
.tint-ammonia { --tint: light-dark(#b5449b, #ea86d2) }
.tint-solids { --tint: light-dark(#9a6429, #d6a063) }
.tint-nitrate { --tint: light-dark(#4f8f22, #92cf5e) }
