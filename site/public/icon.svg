<svg xmlns="http://www.w3.org/2000/svg" viewBox="0 0 32 32">
  <path d="M10 15v-5a6 6 0 0 1 12 0v5" fill="none" stroke="#7d838a" stroke-width="4"/>
  <rect x="4" y="14" width="24" height="17" rx="4" fill="#3f6b34"/>
  <path d="M16 20v5" stroke="#fff" stroke-width="3" stroke-linecap="round"/>
</svg>
