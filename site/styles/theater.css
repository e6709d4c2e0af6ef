/* The page's frame. */

:root {
  --lining: #22102b;
  --outline: #110617;
  --font-heading: "Iowan Old Style", "Palatino Linotype", Palatino, Georgia, serif;
}

body { margin: 0; background: #170b1e; }

.stage {
  height: 100dvh;
  background: radial-gradient(ellipse 62% 66% at 50% 42%, #7a3f72, #45204d 58%, #170b1e);
}

.scene { display: block; width: 100%; height: 100%; }
