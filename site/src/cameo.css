.cameo { flex: none; width: var(--cameo-size, 4rem); }
ellipse { fill: var(--ground); stroke: #d9ab45; stroke-width: 4; }
.face { fill: #f7eedb; }
.headwear { fill: #d9c7a3; }

.ground-romantic { --ground: #a8485c; }
.ground-aloof { --ground: #4c6a8c; }
.ground-lavish { --ground: #75468a; }
.ground-thrifty { --ground: #66683a; }
.ground-restless { --ground: #b25c2e; }
.ground-timid { --ground: #47786f; }
