<svg xmlns="http://www.w3.org/2000/svg" viewBox="0 0 32 32">
  <linearGradient id="stripes">
    <stop offset=".25" stop-color="#f4c04a"/>
    <stop offset=".25" stop-color="#e2506e"/>
    <stop offset=".5" stop-color="#e2506e"/>
    <stop offset=".5" stop-color="#9d72d4"/>
    <stop offset=".75" stop-color="#9d72d4"/>
    <stop offset=".75" stop-color="#4f9be0"/>
  </linearGradient>
  <ellipse cx="16" cy="16" rx="15" ry="10" fill="url(#stripes)" transform="rotate(-30 16 16)"/>
</svg>
