/* The page's frame. */

:root {
  --lining: #22102b;
  --outline: #110617;
  --font-heading: "Iowan Old Style", "Palatino Linotype", Palatino, Georgia, serif;
}

body { margin: 0; background: #170b1e; }

.stage {
  position: relative;
  overflow: hidden;
  outline: none;
  touch-action: none;
  user-select: none;
  -webkit-user-select: none;
  height: 100dvh;
  background: radial-gradient(ellipse 62% 66% at 50% 42%, #7a3f72, #45204d 58%, #170b1e);
}

.scene { display: block; width: 100%; height: 100%; }

.stick-base, .stick-tip {
  position: absolute;
  translate: -50% -50%;
  aspect-ratio: 1;
  border-radius: 50%;
  pointer-events: none;
}
.stick-base { width: 108px; border: 2px solid #fff8; background: #fff2; }
.stick-tip { width: 36px; background: #fffb; }
