.scene {
  position: sticky;
  top: 0;
  display: grid;
  grid-template: auto minmax(0, 1fr) / minmax(0, 1fr);
  height: 100dvh;
  overflow: hidden;
  background: linear-gradient(#080b1c, #161d4a 50%, var(--horizon));
}

.sky-gatehouse { --horizon: #4661a8; }
.sky-chapel { --horizon: #34808f; }
.sky-guildhall { --horizon: #7458ad; }
.sky-abbey { --horizon: #a05584; }
.sky-cathedral { --horizon: #bd6f55; }
.sky-lighthouse { --horizon: #2f8f78; }
.sky-observatory { --horizon: #4a43b8; }

h1 {
  z-index: 1;
  padding: 26px 16px 10px;
  color: var(--brass);
  font: 600 2.9rem/1 var(--font-heading);
  text-align: center;
}

h1 small {
  display: block;
  margin-top: 6px;
  color: var(--foreground);
  font: italic 400 1.25rem var(--font-heading);
  letter-spacing: 0.02em;
}

.picture {
  width: 100%;
  height: 100%;
  overflow: visible;
}

.star { fill: #dfe5ff; opacity: 0.7; }
.moon { fill: #f7efd2; filter: drop-shadow(0 0 12px #f7efd299); }
.house { fill: #080b1c; }
.window { fill: #1b2344; }

/* The delay is the time that the finale takes to reach midnight. */
.awake .window {
  fill: #ffd27a;
  transition: fill 0.8s 4.9s;
}

/* A narrow window gets a banner, which shows just the bell and the clock. */
@media (width < 1160px) {
  .scene {
    position: relative;
    display: flex;
    align-items: start;
    height: 132px;
  }

  h1 {
    padding: 16px 20px 0;
    font-size: 2.4rem;
    text-align: left;
  }

  .picture {
    position: absolute;
    inset: -63px 3% auto auto;
    width: 140px;
    height: 335px;
  }
}
