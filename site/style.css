@import "stet/look";

@palette { color: #f0b040; gray: warm }

:root {
  --font-heading: "Iowan Old Style", "Palatino Linotype", Palatino, Georgia, serif;
  --font-size: 16px;
  --radius: 10px;
}

.disc {
  display: block;
  width: 100%;
  max-width: 480px;
  aspect-ratio: 1;
  border-radius: 50%;
}
