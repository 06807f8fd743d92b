<svg xmlns="http://www.w3.org/2000/svg" width="128" height="128">
  <filter id="grain" x="0" y="0" width="1" height="1">
    <feTurbulence type="fractalNoise" baseFrequency="0.7" numOctaves="2" stitchTiles="stitch"/>
    <feComponentTransfer><feFuncA type="linear" slope="3" intercept="-0.5"/></feComponentTransfer>
  </filter>
  <rect width="128" height="128" filter="url(#grain)"/>
</svg>
