.tools { display: grid; align-content: start; gap: 6px; padding: 8px 4px 0 }
.tools h2 { margin: 0; font-size: 1.05rem; font-weight: 400 }
.jars { display: flex; flex-wrap: wrap; gap: 7px }

.jar {
  width: 34px;
  height: 34px;
  min-height: 0;
  border: 1px solid #0003;
  border-radius: 50%;
  background-image: radial-gradient(circle at 32% 28%, #fff9, #fff0 45%);
}

.jar[aria-pressed="true"] { box-shadow: 0 0 0 2px var(--paper), 0 0 0 4px var(--foreground) }

.kits { display: flex; flex-wrap: wrap; gap: 6px }
.kits svg { width: 20px; height: 20px; stroke: #a5794a; stroke-width: 2; stroke-linecap: round }
.tools p { margin: 0; font-size: 0.82rem; color: var(--muted-foreground) }
