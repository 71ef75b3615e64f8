.tools { display: grid; align-content: start; gap: 6px; padding: 8px 4px 0 }
.tools h2 { margin: 0; font-size: 1.05rem; font-weight: 400 }
.jars { display: grid; grid-template-columns: repeat(7, minmax(0, 34px)); gap: 7px; padding-right: 10px }

.jar {
  width: 100%;
  height: auto;
  aspect-ratio: 1;
  min-width: 0;
  min-height: 0;
  border: 1px solid #0003;
  border-radius: 50%;
  background-image: radial-gradient(circle at 32% 28%, #fff9, #fff0 45%);
}

.jar[aria-pressed="true"] { box-shadow: 0 0 0 2px var(--paper), 0 0 0 4px var(--foreground) }

.kits { display: flex; flex-wrap: wrap; gap: 6px }
.kits button { padding-inline: 8px }
.kits svg { width: 20px; height: 20px; stroke: #a5794a; stroke-width: 2; stroke-linecap: round }
.tools p { margin: 0; font-size: 0.82rem; color: var(--muted-foreground) }

@media (max-width: 640px) {
  .jars { grid-template-columns: repeat(4, minmax(0, 40px)); padding-right: 0 }
}
