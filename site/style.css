@import "stet/look";

@palette { color: #ff6fc0; gray: cool }

:root {
  --night: #0a1626;
  --slate: #12263d;
  --edge: #2b4866;
  --mist: #a9c2d8;
  --soap: #ff8fd0;
  --brush: #ffd84d;
  --water: #5ad2ff;
  --radius: 0.6rem;
}

.game {
  display: flex;
  flex-direction: column;
  height: 100dvh;
  background: var(--night);
  color: #f2f8fd;
}

.hall { position: relative; flex: 1; min-height: 0 }
.hall canvas { position: absolute; width: 100%; height: 100% }
