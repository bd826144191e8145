.target { fill: transparent; cursor: pointer; outline: none; transition: fill 0.15s; }
.target:focus-visible { stroke: #fff; stroke-width: 3; }

@media (hover: hover) {
  .target:hover { fill: #ffffff1c; }
}
