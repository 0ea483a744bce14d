<svg xmlns="http://www.w3.org/2000/svg" viewBox="-24 -24 48 48">
  <circle r="24" fill="#0b6b80"/>
  <path fill="#fff" transform="scale(1 1.3)" d="M21 -1 L12 -2.5 L9 -4.5 L7 -3.4 L4 -5 L2 -3.5 L-1 -4.8 L-3 -3 L-7 -2.3 L-11 -5 L-11 -1.6 L-14 -1.3 L-21 -6 L-17 0 L-19 3.5 L-14 1.3 L-8 2 L-8 4.5 L-4 2.6 L5 3 L4 6.5 L9 2.8 L15 1.5 Z"/>
</svg>
