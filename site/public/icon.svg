<svg xmlns="http://www.w3.org/2000/svg" viewBox="0 0 32 32">
  <path d="M10 14v-4a6 6 0 0 1 12 0v4" fill="none" stroke="#9a93bd" stroke-width="4"/>
  <rect x="3" y="12" width="26" height="19" rx="5" fill="#ffc93c" stroke="#221a3d" stroke-width="2"/>
  <path d="M11 19v1M21 19v1M12 25q5 2 9-1" fill="none" stroke="#221a3d" stroke-width="2.5" stroke-linecap="round"/>
</svg>
